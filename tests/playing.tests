// The catalog and the clock.

import ./helpers { heard, mixer_with, song }

test "each song plays once, to its end, in the catalog's order" {
  var mixer = mixer_with([song("a"), song("b")])
  expect heard(edit mixer, 0) == "a"
  expect heard(edit mixer, 199) == "a"
  expect heard(edit mixer, 200) == "b"
  expect heard(edit mixer, 400) == "silence"
}

test "a song that's added during the party ends a silence" {
  var mixer = mixer_with([])
  expect heard(edit mixer, 0) == "silence"
  mixer.add_song(song("a"))
  expect heard(edit mixer, 0) == "a"
}

test "two songs can't share an id" {
  var mixer = mixer_with([song("a")])
  expect mixer.add_song(song("a", tempo: 90)) fails :duplicate_song("a")
}

test "the clock can't go back" {
  var mixer = mixer_with([song("a")])
  expect heard(edit mixer, 10) == "a"
  expect mixer.tick(9) fails :clock_went_back
  expect heard(edit mixer, 10) == "a"
}
