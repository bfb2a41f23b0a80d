import /mixer { Mixer, Plan }
import /src/songs { Seconds }
import ./helpers { heard, hora_at, mixer_with, song }

const hava_nagila = song("hava nagila", 140, energy: 5)

test "the energy rises toward the hora" {
  catalog = [
    song("five", energy: 5),
    song("one", energy: 1),
    song("four", energy: 4),
    song("three", energy: 3),
  ]
  var mixer = hora_at(600, build_up: 600, hora: [hava_nagila], others: catalog)

  if each(true, false) {
    for id in ["five", "one", "four", "three"] { mixer.request("ari", id) }
  }

  expect heard(edit mixer, 0) == "three"
  expect heard(edit mixer, 200) == "four"
  expect heard(edit mixer, 400) == "five"
  expect heard(edit mixer, 600) == "hava nagila"
}

test "the tempo moves toward the hora's" {
  catalog = [song("slower", 110), song("faster", 130)]
  var mixer = hora_at(600, build_up: 600, hora: [hava_nagila], others: catalog)
  expect heard(edit mixer, 0) == "faster"
}

test "a slow dance waits until after the hora, even if its group is owed the turn" {
  catalog = [song("waltz", 140, energy: 1), song("pop", 140, energy: 4)]
  var mixer = hora_at(600, build_up: 600, hora: [hava_nagila], others: catalog)
  mixer.request("bubbie", "waltz")
  mixer.request("ari", "pop")
  expect heard(edit mixer, 400) == "pop"
  expect heard(edit mixer, 600) == "hava nagila"
  expect heard(edit mixer, 800) == "waltz"
}

test "before the build-up, a slow dance plays as usual" {
  catalog = [song("waltz", energy: 1), song("pop", energy: 4)]
  var mixer = hora_at(600, build_up: 600, hora: [hava_nagila], others: catalog)
  mixer.move_moment("hora", 601)
  mixer.request("bubbie", "waltz")
  expect heard(edit mixer, 0) == "waltz"
}

test "the music calms down toward a slow moment" {
  var mixer = mixer_with([song("pop", energy: 5), song("calm", energy: 2), song("slow", energy: 1)])
  mixer.plan_moment(Plan { name: "mother and son", songs: ["slow"], at: 200, build_up: 300 })
  expect heard(edit mixer, 0) == "calm"
}

// A party with a fanfare at 190, which is ten seconds before the hora.
fn fanfare_then_hora(fanfare_build_up: Seconds) -> Mixer {
  catalog = [song("t", energy: 1), song("slow", energy: 1), song("pop", energy: 5)]
  var mixer = hora_at(200, build_up: 900, hora: [song("h", energy: 5)], others: catalog)
  mixer.plan_moment(Plan { name: "fanfare", songs: ["t"], at: 190, build_up: fanfare_build_up })
  mixer
}

test "the music builds toward the hora behind a fanfare" {
  var mixer = fanfare_then_hora(0)
  decks = mixer.tick(0)
  expect decks.playing?.song.id == "pop" and decks.preload?.song.id == "t"
  expect heard(edit mixer, 200) == "t" and heard(edit mixer, 400) == "h"
}

test "a fanfare's own build-up counts only while it's in force" {
  (build_up, id) = each((100, "pop"), (189, "pop"), (190, "slow"), (300, "slow"))
  var mixer = fanfare_then_hora(Seconds(build_up))
  expect heard(edit mixer, 0) == id
}

test "in the hora's build-up, a song still has to be short enough for the fanfare" {
  (length, id) = each((310, "long"), (311, "pop"))
  var mixer = fanfare_then_hora(0)
  mixer.add_song(song("long", length: Seconds(length), energy: 5))
  mixer.request("bubbie", "long")
  expect heard(edit mixer, 0) == id
}

test "a song that doesn't suit the build-up is better than silence" {
  catalog = [song("waltz", energy: 1)]
  var mixer = hora_at(600, build_up: 600, hora: [hava_nagila], others: catalog)
  mixer.request("bubbie", "waltz")
  expect heard(edit mixer, 400) == "waltz"
}

test "an empty floor gets something lively, at any tempo" {
  var mixer = mixer_with([song("opener"), song("same again"), song("lively", 90, energy: 4)])
  expect mixer.tick(0).preload?.song.id == "same again"
  mixer.report_floor(:empty)
  expect heard(edit mixer, 200, transition: :cut) == "lively"
}

test "a packed floor gets something calmer, but the turn stays with the same group" {
  var mixer = mixer_with([song("wild", energy: 5), song("lively", energy: 4), song("calm")])
  for id in ["wild", "lively"] { mixer.request("bubbie", id) }
  mixer.request("ari", "calm")
  mixer.report_floor(:packed)
  expect heard(edit mixer, 0) == "lively"
}

test "a build-up goes on, however packed the floor is" {
  catalog = [song("three", energy: 3), song("five", energy: 5)]
  var mixer = hora_at(600, build_up: 600, hora: [hava_nagila], others: catalog)
  mixer.report_floor(:packed)
  expect heard(edit mixer, 400) == "five"
}
