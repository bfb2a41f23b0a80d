import /mixer { Held, Mixer, Plan }
import /src/songs { Seconds }
import ./helpers { heard, hora_at, song }

// A party of 300-second songs, in which Bubbie wants a slow one. Its hora is held.
fn waiting_for_hora(at: Seconds = 900, build_up: Seconds = 900) -> Mixer {
  calm = ["slow", "w"].map(id => song(id, length: 300, energy: 1))
  rising = [song("e3", length: 300, energy: 3), song("e4", length: 300, energy: 4)]
  peak = ["p1", "p2", "p3", "p4"].map(id => song(id, length: 300, energy: 5))
  var mixer = hora_at(at, build_up, [song("h1", length: 300, energy: 5)], calm + rising + peak)
  mixer.hold_moment("hora")
  mixer.request("bubbie", "slow")
  mixer
}

// What plays at a tick every 300 seconds, from 0 to `last`.
fn set_list(edit mixer: Mixer, last: Seconds) -> List<Text> {
  var ids = List<Text>()
  for now in 0..=last by 300 { ids.push(heard(edit mixer, now)) }
  ids
}

test "the music builds toward a held moment, and stays at the last step for 10 minutes" {
  var mixer = waiting_for_hora()
  expect set_list(edit mixer, 1200) == ["e3", "e4", "p1", "p2", "p3"]
  expect mixer.tick(1200).preload?.song.id == "slow"
  expect heard(edit mixer, 1500) == "slow"
  expect mixer.held_moments().map(held => held.name) == ["hora"]
}

test "a song that starts a second short of those 10 minutes is still part of the build-up" {
  var mixer = waiting_for_hora()
  expect heard(edit mixer, 1499) == "p1"
}

test "a long speech earns a held moment a warm-up" {
  var mixer = waiting_for_hora()
  expect set_list(edit mixer, 1200) == ["e3", "e4", "p1", "p2", "p3"]
  mixer.start_speech()
  expect heard(edit mixer, 1400) == "silence"
  mixer.end_speech()
  expect heard(edit mixer, 1500) == "p4"
  expect mixer.held_moments()
    == [Held { name: "hora", due: 1740, song: song("h1", length: 300, energy: 5) }]
}

test "a move starts a build-up again that had run out" {
  var mixer = waiting_for_hora()
  expect heard(edit mixer, 2000) == "slow"
  mixer.move_moment("hora", 2800)
  expect heard(edit mixer, 2300) == "e4"
}

test "a held moment with no build-up doesn't affect the choice" {
  var mixer = waiting_for_hora(build_up: 0)
  expect heard(edit mixer, each(0, 899, 900, 901, 1499)) == "slow"
}

test "the build-up of the earliest moment counts, and a later moment still starts on time" {
  var mixer = waiting_for_hora()
  mixer.plan_moment(Plan { name: "waltz", songs: ["w"], at: 1200, build_up: 600 })
  expect set_list(edit mixer, 1500) == ["e3", "e4", "p1", "p2", "w", "slow"]
}

test "an earlier moment's build-up beats a held one's, and in a tie the first that was planned does" {
  var mixer = waiting_for_hora()
  at: Seconds = each(899, 900)
  mixer.plan_moment(Plan { name: "waltz", songs: ["w"], at, build_up: 600 })
  if each(true, false) { mixer.hold_moment("waltz") }
  expect heard(edit mixer, 600) == if at == 899 { "slow" } else { "p1" }
}

test "a later build-up counts while an earlier moment's isn't in force" {
  var mixer = waiting_for_hora(at: 1500)
  mixer.plan_moment(Plan { name: "waltz", songs: ["w"], at: 1400, build_up: 100 })
  if each(true, false) { mixer.hold_moment("waltz") }
  expect heard(edit mixer, 900) == "e4"
}

test "a warm-up doesn't change whose build-up counts" {
  var mixer = waiting_for_hora()
  mixer.plan_moment(Plan { name: "waltz", songs: ["w"], at: 1000, build_up: 200 })
  mixer.start_speech()
  expect heard(edit mixer, 800) == "silence"
  mixer.end_speech()

  // The waltz is now due at 1100, and the hora at 1140.
  expect heard(edit mixer, 900) == "p1"
}

test "in a held moment's build-up, a song still has to be short enough for the next moment" {
  var mixer = waiting_for_hora()
  mixer.add_song(song("short", length: 200, energy: 4))
  mixer.plan_moment(Plan { name: "waltz", songs: ["w"], at: 1000 })
  expect heard(edit mixer, 900) == "short"
}
