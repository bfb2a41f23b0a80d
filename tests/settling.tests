// What plays when no song is ready.

import /mixer { Mixer, Plan }
import /src/songs { Energy, Length, Song }
import ./helpers { heard, mixer_with, song }

// A party that's 200 seconds from the hora, so that only an energy of 4 or 5 is lively enough.
fn nearly_hora(catalog: [Song]) -> Mixer {
  var mixer = mixer_with([song("h", energy: 5)] + catalog)
  mixer.plan_moment(Plan { name: "hora", songs: ["h"], at: 200, build_up: 900 })
  mixer
}

test "a livelier request goes before a dirge, if it's short enough for the hora" {
  length: Length = each(200, 320, 321)
  var mixer = nearly_hora([song("dirge", energy: 1), song("pop", length: length)])
  mixer.request("ari", "pop")
  if length <= 320 {
    expect heard(edit mixer, 0, reason: :request("classmates")) == "pop"
  } else {
    expect heard(edit mixer, 0, reason: :filler) == "dirge"
  }
}

test "of the groups with a request that's livelier than the filler, the first in line goes" {
  energy: Energy = each(1, 2, 3)
  var mixer = nearly_hora([song("f", energy: energy), song("waltz", energy: 2), song("pop")])
  mixer.request("ari", "pop")
  mixer.request("bubbie", "waltz")
  match energy {
    1 => expect heard(edit mixer, 0, reason: :request("grandparents")) == "waltz"
    2 => expect heard(edit mixer, 0, reason: :request("classmates")) == "pop"
    else => expect heard(edit mixer, 0, reason: :filler) == "f"
  }
}

test "a group's best fit goes, of its requests that may play and are short enough" {
  var mixer = nearly_hora([
    song("dirge", energy: 1),
    song("waltz", energy: 2),
    song("long", length: 321, energy: 5),
    song("banned", energy: 5),
    song("pop"),
  ])

  for id in ["waltz", "long", "banned", "pop"] { mixer.request("ari", id) }
  expect mixer.ban("banned")
  expect heard(edit mixer, 0, reason: :request("classmates")) == "pop"
}

test "a filler that's too long gives way only to a livelier request" {
  energy: Energy = each(2, 3)
  var mixer = nearly_hora([song("f", length: 321, energy: energy), song("pop")])
  mixer.request("ari", "pop")
  expect heard(edit mixer, 0) == if energy == 2 { "pop" } else { "f" }
}

test "with no filler, the first group in line goes, however calm its song is" {
  var mixer = nearly_hora([song("dirge", energy: 1), song("pop")])
  mixer.request("ari", "pop")
  mixer.request("bubbie", "dirge")
  expect heard(edit mixer, 0, reason: :request("grandparents")) == "dirge"
}
