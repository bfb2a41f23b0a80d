import ./helpers { heard, mixer_with, song }

test "a banned song doesn't play, even when nothing else is left" {
  var mixer = mixer_with([song("chicken dance"), song("b")])
  mixer.ban("chicken dance")
  expect heard(edit mixer, 0) == "b"
  expect heard(edit mixer, 200) == "silence"
}

test "a ban stops the song that's playing" {
  var mixer = mixer_with([song("a"), song("b")])
  expect heard(edit mixer, 0) == "a"
  mixer.ban("a")
  expect heard(edit mixer, 0) == "b"
}

test "a misspelled ban is refused" {
  var mixer = mixer_with([song("chicken dance")])
  expect mixer.ban("chiken dance") fails :unknown_song("chiken dance")
}

test "a song that was banned before it was added doesn't play" {
  var mixer = mixer_with([])
  mixer.ban("x") catch _ {}
  mixer.add_song(song("x"))
  decks = mixer.tick(0)
  expect decks.playing is none and decks.preload is none
}
