// Holding a moment, and ending the hold.

import /mixer { Decks, Held, Mixer, Plan, Upcoming }
import /src/songs { Seconds }
import ./helpers { heard, hora_at, just_the_hora, mixer_with, plain_songs, song }

// A party whose hora is planned for 200, and held.
fn held_hora() -> Mixer {
  var mixer = hora_at(200, build_up: 900)
  mixer.hold_moment("hora")
  mixer
}

test "a held moment waits for its cue, and stops no song" {
  var mixer = held_hora()
  decks = mixer.tick(0)
  expect decks.playing?.song.id == "a" and decks.preload?.song.id == "b"
  expect heard(edit mixer, 200) == "b" and heard(edit mixer, 330) == "b"
  expect mixer.next_moment() is none
  expect mixer.held_moments() == just_the_hora(200, "h1")
  mixer.cue_moment("hora")
  expect mixer.held_moments() == []
  expect heard(edit mixer, 340) == "h1" and heard(edit mixer, 540) == "h2"
}

test "other moments go past a held one, whose songs stay reserved even in a silence" {
  var mixer = held_hora()
  mixer.plan_moment(Plan { name: "cake", songs: ["c"], at: 400 })
  expect mixer.next_moment() == Upcoming { name: "cake", due: 400 }
  expect heard(edit mixer, 0) == "a" and heard(edit mixer, 200) == "b"
  expect heard(edit mixer, 400) == "c"
  expect mixer.tick(600) == Decks { playing: none, preload: none }
  expect mixer.request("bubbie", "h1") fails :reserved("h1")
  expect mixer.ban("h1")
  expect mixer.held_moments() == just_the_hora(200, "h2")
  mixer.cue_moment("hora")
  expect heard(edit mixer, 610) == "h2"
}

test "holding a moment that has begun cuts its song, and a move keeps the hold" {
  var mixer = held_hora()
  mixer.cue_moment("hora")
  expect heard(edit mixer, 0) == "h1"
  mixer.hold_moment("hora")
  expect mixer.tick(150).playing is some(track)
    and track.song.id == "a"
    and track.transition is :cut
  mixer.move_moment("hora", 160)
  expect heard(edit mixer, 350) == "b"
  expect mixer.held_moments() == just_the_hora(160, "h1")
  mixer.cue_moment("hora")
  expect mixer.tick(360).playing is some(again) and again.song.id == "h1" and again.starts_at == 360
}

test "a hold ends with its moment" {
  var mixer = held_hora()
  expect mixer.hold_moment("toast") fails :unknown_moment("toast")
  expect mixer.lift_hold("toast") fails :unknown_moment("toast")
  if each(true, false) {
    mixer.cancel_moment("hora")
    mixer.plan_moment(Plan { name: "hora", songs: ["h1", "h2"], at: 0, build_up: 900 })
    expect mixer.held_moments() == []
    expect heard(edit mixer, 0) == "h1"
  } else {
    expect mixer.ban("h1") and mixer.ban("h2")
    expect mixer.hold_moment("hora") fails :unknown_moment("hora")
    mixer.plan_moment(Plan { name: "hora", songs: ["c"], at: 0 })
    expect heard(edit mixer, 0) == "c"
  }
}

test "a held moment makes no song too long" {
  var mixer = held_hora()
  mixer.add_song(song("long", length: 5000))
  mixer.request("bubbie", "long")
  expect heard(edit mixer, 0) == "long" and heard(edit mixer, 4999) == "long"
}

test "a cue that's held before the next tick stops nothing" {
  var mixer = hora_at(1000, build_up: 900)
  expect heard(edit mixer, 0) == "a"
  mixer.cue_moment("hora")
  mixer.hold_moment("hora")
  expect heard(edit mixer, 150) == "a" and heard(edit mixer, 200) == "b"
}

test "a held moment's warm-up holds no later moment up" {
  var mixer = held_hora()
  mixer.plan_moment(Plan { name: "cake", songs: ["c"], at: 300 })
  mixer.start_speech()
  expect heard(edit mixer, 0) == "silence"
  mixer.end_speech()
  expect heard(edit mixer, 300) == "c"
}

test "holding a moment lets one that was overdue behind it stop the song" {
  var mixer = hora_at(100, build_up: 900, hora: [song("h")])
  mixer.plan_moment(Plan { name: "cake", songs: ["c"], at: 150 })
  mixer.start_speech()
  expect heard(edit mixer, 0) == "silence"
  mixer.end_speech()
  expect heard(edit mixer, 300) == "a"
  decks = mixer.tick(430)
  expect decks.playing?.song.id == "a"
  expect decks.preload?.song.id == "b" and decks.preload?.starts_at == 500
  mixer.hold_moment("hora")
  expect heard(edit mixer, 430, reason: :moment("cake")) == "c"
  expect mixer.held_moments() == just_the_hora(540, "h")
}

test "lifting a hold lets the song that's playing finish" {
  var mixer = held_hora()
  expect heard(edit mixer, 0) == "a" and heard(edit mixer, 200) == "b"
  expect heard(edit mixer, 330) == "b"
  mixer.lift_hold("hora")
  expect mixer.held_moments() == []
  expect mixer.next_moment() == Upcoming { name: "hora", due: 330 }
  decks = mixer.tick(399)
  expect decks.playing?.song.id == "b" and decks.preload?.song.id == "h1"
  expect heard(edit mixer, 400) == "h1"
}

test "after a lift, a long song gets 2 minutes from the last tick or the moment's time" {
  (lifted_at, stops_at) = each((100, 320), (1000, 1120))
  var mixer = held_hora()
  mixer.add_song(song("long", length: 5000))
  mixer.request("bubbie", "long")
  expect heard(edit mixer, 0) == "long" and heard(edit mixer, Seconds(lifted_at)) == "long"
  mixer.lift_hold("hora")
  expect heard(edit mixer, Seconds(stops_at - 1)) == "long"
  expect heard(edit mixer, Seconds(stops_at)) == "h1"
}

test "late moments that are lifted together go as they were planned, and else as they were lifted" {
  var mixer = mixer_with(plain_songs(["a", "b", "c", "h"]))
  mixer.plan_moment(Plan { name: "cake", songs: ["c"], at: 200 })
  mixer.plan_moment(Plan { name: "hora", songs: ["h"], at: 100 })
  for name in ["cake", "hora"] { mixer.hold_moment(name) }
  expect heard(edit mixer, 0) == "a" and heard(edit mixer, 200) == "b"
  expect heard(edit mixer, 300) == "b"
  mixer.lift_hold("hora")
  if each(true, false) {
    mixer.lift_hold("cake")
    expect mixer.next_moment() == Upcoming { name: "cake", due: 300 }
    expect heard(edit mixer, 400) == "c" and heard(edit mixer, 600) == "h"
  } else {
    expect heard(edit mixer, 301) == "b"
    mixer.lift_hold("cake")
    expect mixer.next_moment() == Upcoming { name: "hora", due: 300 }
    expect heard(edit mixer, 400) == "h"
  }
}

test "a hold that ends before the next tick leaves the moment's song playing" {
  var mixer = hora_at(0, build_up: 900)
  playing = mixer.tick(0).playing
  mixer.hold_moment("hora")
  if each(true, false) { mixer.lift_hold("hora") } else { mixer.cue_moment("hora") }
  expect mixer.tick(150).playing == playing and heard(edit mixer, 200) == "h2"
}

test "lifting a moment that isn't held, or holding one that is, changes nothing" {
  var mixer = hora_at(100, build_up: 900)
  expect heard(edit mixer, 0) == "a" and heard(edit mixer, 150) == "a"
  mixer.lift_hold("hora")
  expect mixer.next_moment() == Upcoming { name: "hora", due: 100 }
  mixer.hold_moment("hora")
  mixer.hold_moment("hora")
  expect mixer.next_moment() is none
  mixer.lift_hold("hora")
  expect mixer.next_moment() == Upcoming { name: "hora", due: 150 }
}

test "held moments are listed by their times, leaving warm-ups aside, and then as they were planned" {
  var mixer = hora_at(200, build_up: 900)
  mixer.plan_moment(Plan { name: "cake", songs: ["c"], at: 200 })
  mixer.plan_moment(Plan { name: "candles", songs: ["b"], at: 100 })
  for name in ["cake", "hora", "candles"] { mixer.hold_moment(name) }
  mixer.start_speech()
  expect heard(edit mixer, 0) == "silence"
  mixer.end_speech()
  expect mixer.held_moments().map(held => held.due) == [100, 200, 200]
  expect heard(edit mixer, 150) == "a"
  expect mixer.held_moments() == [
    Held { name: "candles", due: 150, song: song("b") },
    Held { name: "hora", due: 390, song: song("h1") },
    Held { name: "cake", due: 200, song: song("c") },
  ]
}
