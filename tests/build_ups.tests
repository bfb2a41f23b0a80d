// How the music builds toward a moment, whether or not it's held.

import /mixer { Held, Mixer, Plan }
import /src/songs { Seconds }
import ./helpers { heard, hora_at, mixer_with, song }

const hava_nagila = song("hava nagila", 140, energy: 5)

test "the energy rises toward the hora" {
  catalog = [
    song("five", energy: 5),
    song("one", energy: 1),
    song("four", energy: 4),
    song("three", energy: 3),
  ]
  var mixer = hora_at(600, build_up: 600, hora: [hava_nagila], others: catalog)

  if each(true, false) {
    for id in ["five", "one", "four", "three"] { mixer.request("ari", id) }
  }

  expect heard(edit mixer, 0) == "three"
  expect heard(edit mixer, 200) == "four"
  expect heard(edit mixer, 400) == "five"
  expect heard(edit mixer, 600) == "hava nagila"
}

test "the tempo moves toward the hora's" {
  catalog = [song("slower", 110), song("faster", 130)]
  var mixer = hora_at(600, build_up: 600, hora: [hava_nagila], others: catalog)
  expect heard(edit mixer, 0) == "faster"
}

test "a slow dance waits until after the hora, even if its group is owed the turn" {
  catalog = [song("waltz", 140, energy: 1), song("pop", 140, energy: 4)]
  var mixer = hora_at(600, build_up: 600, hora: [hava_nagila], others: catalog)
  mixer.request("bubbie", "waltz")
  mixer.request("ari", "pop")
  expect heard(edit mixer, 400) == "pop"
  expect heard(edit mixer, 600) == "hava nagila"
  expect heard(edit mixer, 800) == "waltz"
}

test "before the build-up, a slow dance plays as usual" {
  catalog = [song("waltz", energy: 1), song("pop", energy: 4)]
  var mixer = hora_at(600, build_up: 600, hora: [hava_nagila], others: catalog)
  mixer.move_moment("hora", 601)
  mixer.request("bubbie", "waltz")
  expect heard(edit mixer, 0) == "waltz"
}

test "the music calms down toward a slow moment" {
  var mixer = mixer_with([song("pop", energy: 5), song("calm", energy: 2), song("slow", energy: 1)])
  mixer.plan_moment(Plan { name: "mother and son", songs: ["slow"], at: 200, build_up: 300 })
  expect heard(edit mixer, 0) == "calm"
}

test "a build-up goes on, however packed the floor is" {
  catalog = [song("three", energy: 3), song("five", energy: 5)]
  var mixer = hora_at(600, build_up: 600, hora: [hava_nagila], others: catalog)
  mixer.report_floor(:packed)
  expect heard(edit mixer, 400) == "five"
}

// A party with a fanfare at 190, which is ten seconds before the hora.
fn fanfare_then_hora(fanfare_build_up: Seconds) -> Mixer {
  catalog = [song("t", energy: 1), song("slow", energy: 1), song("pop", energy: 5)]
  var mixer = hora_at(200, build_up: 900, hora: [song("h", energy: 5)], others: catalog)
  mixer.plan_moment(Plan { name: "fanfare", songs: ["t"], at: 190, build_up: fanfare_build_up })
  mixer
}

test "the music builds toward the hora behind a fanfare" {
  var mixer = fanfare_then_hora(0)
  decks = mixer.tick(0)
  expect decks.playing?.song.id == "pop" and decks.preload?.song.id == "t"
  expect heard(edit mixer, 200) == "t" and heard(edit mixer, 400) == "h"
}

test "a fanfare's own build-up counts only while it's in force" {
  (build_up, id) = each((100, "pop"), (189, "pop"), (190, "slow"), (300, "slow"))
  var mixer = fanfare_then_hora(Seconds(build_up))
  expect heard(edit mixer, 0) == id
}

test "in the hora's build-up, a song still has to be short enough for the fanfare" {
  (length, id) = each((310, "long"), (311, "pop"))
  var mixer = fanfare_then_hora(0)
  mixer.add_song(song("long", length: Seconds(length), energy: 5))
  mixer.request("bubbie", "long")
  expect heard(edit mixer, 0) == id
}

// A party of 300-second songs, in which Bubbie wants a slow one. Its hora is held.
fn waiting_for_hora(at: Seconds = 900, build_up: Seconds = 900) -> Mixer {
  calm = ["slow", "w"].map(id => song(id, length: 300, energy: 1))
  rising = [song("e3", length: 300, energy: 3), song("e4", length: 300, energy: 4)]
  peak = ["p1", "p2", "p3", "p4"].map(id => song(id, length: 300, energy: 5))
  var mixer = hora_at(at, build_up, [song("h1", length: 300, energy: 5)], calm + rising + peak)
  mixer.hold_moment("hora")
  mixer.request("bubbie", "slow")
  mixer
}

// What plays at a tick every 300 seconds, from 0 to `last`.
fn set_list(edit mixer: Mixer, last: Seconds) -> List<Text> {
  var ids = List<Text>()
  for now in 0..=last by 300 { ids.push(heard(edit mixer, now)) }
  ids
}

test "the music builds toward a held moment, and stays at the last step for 10 minutes" {
  var mixer = waiting_for_hora()
  expect set_list(edit mixer, 1200) == ["e3", "e4", "p1", "p2", "p3"]
  expect mixer.tick(1200).preload?.song.id == "slow"
  expect heard(edit mixer, 1500) == "slow"
  expect mixer.held_moments().map(held => held.name) == ["hora"]
}

test "a song that starts a second short of those 10 minutes is still part of the build-up" {
  var mixer = waiting_for_hora()
  expect heard(edit mixer, 1499) == "p1"
}

test "a long speech earns a held moment a warm-up" {
  var mixer = waiting_for_hora()
  expect set_list(edit mixer, 1200) == ["e3", "e4", "p1", "p2", "p3"]
  mixer.start_speech()
  expect heard(edit mixer, 1400) == "silence"
  mixer.end_speech()
  expect heard(edit mixer, 1500) == "p4"
  expect mixer.held_moments()
    == [Held { name: "hora", due: 1740, song: song("h1", length: 300, energy: 5) }]
}

test "a move starts a build-up again that had run out" {
  var mixer = waiting_for_hora()
  expect heard(edit mixer, 2000) == "slow"
  mixer.move_moment("hora", 2800)
  expect heard(edit mixer, 2300) == "e4"
}

test "a held moment with no build-up doesn't affect the choice" {
  var mixer = waiting_for_hora(build_up: 0)
  expect heard(edit mixer, each(0, 899, 900, 901, 1499)) == "slow"
}

test "the build-up of the earliest moment counts, and a later moment still starts on time" {
  var mixer = waiting_for_hora()
  mixer.plan_moment(Plan { name: "waltz", songs: ["w"], at: 1200, build_up: 600 })
  expect set_list(edit mixer, 1500) == ["e3", "e4", "p1", "p2", "w", "slow"]
}

test "an earlier moment's build-up beats a held one's, and in a tie the first that was planned does" {
  var mixer = waiting_for_hora()
  at: Seconds = each(899, 900)
  mixer.plan_moment(Plan { name: "waltz", songs: ["w"], at, build_up: 600 })
  if each(true, false) { mixer.hold_moment("waltz") }
  expect heard(edit mixer, 600) == if at == 899 { "slow" } else { "p1" }
}

test "a later build-up counts while an earlier moment's isn't in force" {
  var mixer = waiting_for_hora(at: 1500)
  mixer.plan_moment(Plan { name: "waltz", songs: ["w"], at: 1400, build_up: 100 })
  if each(true, false) { mixer.hold_moment("waltz") }
  expect heard(edit mixer, 900) == "e4"
}

test "a warm-up doesn't change whose build-up counts" {
  var mixer = waiting_for_hora()
  mixer.plan_moment(Plan { name: "waltz", songs: ["w"], at: 1000, build_up: 200 })
  mixer.start_speech()
  expect heard(edit mixer, 800) == "silence"
  mixer.end_speech()

  // The waltz is now due at 1100, and the hora at 1140.
  expect heard(edit mixer, 900) == "p1"
}

test "in a held moment's build-up, a song still has to be short enough for the next moment" {
  var mixer = waiting_for_hora()
  mixer.add_song(song("short", length: 200, energy: 4))
  mixer.plan_moment(Plan { name: "waltz", songs: ["w"], at: 1000 })
  expect heard(edit mixer, 900) == "short"
}
