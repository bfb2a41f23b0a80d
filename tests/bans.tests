import ./helpers { heard, mixer_with, song }

test "a banned song doesn't play, even when nothing else is left" {
  var mixer = mixer_with([song("chicken dance"), song("b")])
  mixer.ban("chicken dance")
  expect heard(edit mixer, 0) == "b"
  expect heard(edit mixer, 200) == "silence"
}

test "a ban stops the song that's playing" {
  var mixer = mixer_with([song("a"), song("b")])
  expect heard(edit mixer, 0) == "a"
  mixer.ban("a")
  expect heard(edit mixer, 0) == "b"
}

test "a misspelled ban is refused" {
  var mixer = mixer_with([song("chicken dance")])
  expect mixer.ban("chiken dance") fails :unknown_song("chiken dance")
}
