// What an empty or a packed floor prefers.

import ./helpers { heard, mixer_with, song }

test "an empty floor gets something lively, at any tempo" {
  var mixer = mixer_with([song("opener"), song("same again"), song("lively", 90, energy: 4)])
  expect mixer.tick(0).preload?.song.id == "same again"
  mixer.report_floor(:empty)
  expect heard(edit mixer, 200, transition: :cut) == "lively"
}

test "a packed floor gets something calmer, but the turn stays with the same group" {
  var mixer = mixer_with([song("wild", energy: 5), song("lively", energy: 4), song("calm")])
  for id in ["wild", "lively"] { mixer.request("bubbie", id) }
  mixer.request("ari", "calm")
  mixer.report_floor(:packed)
  expect heard(edit mixer, 0) == "lively"
}
