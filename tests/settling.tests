// What plays when no song is ready.

import /src/songs { Energy, Length }
import ./helpers { heard, hora_at, song }

// With a hora of this song 200 seconds off, only an energy of 4 or 5 is lively enough.
const lively = song("h", energy: 5)

test "a livelier request goes before a dirge, if it's short enough for the hora" {
  length: Length = each(200, 320, 321)
  catalog = [song("dirge", energy: 1), song("pop", length: length)]
  var mixer = hora_at(200, build_up: 900, hora: [lively], others: catalog)
  mixer.request("ari", "pop")
  if length <= 320 {
    expect heard(edit mixer, 0, reason: :request("classmates")) == "pop"
  } else {
    expect heard(edit mixer, 0, reason: :filler) == "dirge"
  }
}

test "of the groups with a request that's livelier than the filler, the first in line goes" {
  energy: Energy = each(1, 2, 3)
  catalog = [song("f", energy: energy), song("waltz", energy: 2), song("pop")]
  var mixer = hora_at(200, build_up: 900, hora: [lively], others: catalog)
  mixer.request("ari", "pop")
  mixer.request("bubbie", "waltz")
  match energy {
    1 => expect heard(edit mixer, 0, reason: :request("grandparents")) == "waltz"
    2 => expect heard(edit mixer, 0, reason: :request("classmates")) == "pop"
    else => expect heard(edit mixer, 0, reason: :filler) == "f"
  }
}

test "a group's best fit goes, of its requests that may play and are short enough" {
  catalog = [
    song("dirge", energy: 1),
    song("waltz", energy: 2),
    song("long", length: 321, energy: 5),
    song("banned", energy: 5),
    song("pop"),
  ]
  var mixer = hora_at(200, build_up: 900, hora: [lively], others: catalog)

  for id in ["waltz", "long", "banned", "pop"] { mixer.request("ari", id) }
  expect mixer.ban("banned")
  expect heard(edit mixer, 0, reason: :request("classmates")) == "pop"
}

test "a filler that's too long gives way only to a livelier request" {
  energy: Energy = each(2, 3)
  catalog = [song("f", length: 321, energy: energy), song("pop")]
  var mixer = hora_at(200, build_up: 900, hora: [lively], others: catalog)
  mixer.request("ari", "pop")
  expect heard(edit mixer, 0) == if energy == 2 { "pop" } else { "f" }
}

test "with no filler, the first group in line goes, however calm its song is" {
  catalog = [song("dirge", energy: 1), song("pop")]
  var mixer = hora_at(200, build_up: 900, hora: [lively], others: catalog)
  mixer.request("ari", "pop")
  mixer.request("bubbie", "dirge")
  expect heard(edit mixer, 0, reason: :request("grandparents")) == "dirge"
}

test "a song that doesn't suit the build-up is better than silence" {
  catalog = [song("waltz", energy: 1)]
  hora = [song("hava nagila", 140, energy: 5)]
  var mixer = hora_at(600, build_up: 600, hora: hora, others: catalog)
  mixer.request("bubbie", "waltz")
  expect heard(edit mixer, 400) == "waltz"
}
