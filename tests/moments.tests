// Planning, cueing, moving and calling off a moment.

import /mixer { Plan }
import /src/songs { Seconds }
import ./helpers { heard, hora_at, mixer_with, plain_songs, seconds_played, song }

test "a moment's songs play in order, at the first change of song from its time on" {
  var mixer = hora_at(each(100, 200))
  expect heard(edit mixer, 0) == "a" and heard(edit mixer, 199) == "a"
  expect heard(edit mixer, 200, reason: :moment("hora")) == "h1"
  expect heard(edit mixer, 400) == "h2"
  expect heard(edit mixer, 600) == "b"
  expect seconds_played(mixer) == [0, 0, 0]
}

test "a reserved song doesn't play early, even in a silence" {
  var mixer = hora_at(5000)
  for now in [0, 200, 400] { expect heard(edit mixer, Seconds(now)) != "silence" }
  expect heard(edit mixer, 4999) == "silence"
  expect mixer.request("ari", "h1") fails :reserved("h1")
  expect heard(edit mixer, 5000) == "h1"
}

test "reserving a song stops it, and beats the requests that came before" {
  var mixer = mixer_with([song("a"), song("b")])
  mixer.request("ari", "a")
  expect heard(edit mixer, 0) == "a"
  mixer.plan_moment(Plan { name: "candles", songs: ["a"], at: 350 })
  expect heard(edit mixer, 150) == "b"
  expect heard(edit mixer, 350) == "a"
}

test "a request that would hold up a moment waits until after it" {
  var mixer = hora_at(200)
  mixer.add_song(song("long", length: 321))
  mixer.request("bubbie", "long")
  expect heard(edit mixer, 0) == "a"
  expect heard(edit mixer, 200) == "h1" and heard(edit mixer, 400) == "h2"
  expect heard(edit mixer, 600) == "long"
}

test "a group keeps its turn with a song that holds a moment up for just two minutes" {
  var mixer = hora_at(200)
  mixer.add_song(song("long", length: 320))
  mixer.request("bubbie", "long")
  mixer.request("ari", "a")
  expect heard(edit mixer, 0) == "long" and heard(edit mixer, 319) == "long"
  expect heard(edit mixer, 320) == "h1"
}

test "the songs of a moment that's called off become ordinary ones" {
  var mixer = hora_at(5000)
  mixer.cancel_moment("hora")
  expect heard(edit mixer, 0, reason: :filler) == "h2"
}

test "a moment that's called off frees its songs, even if its replacement is refused" {
  var mixer = mixer_with(plain_songs(["a", "h1", "h2"]))
  hora = Plan { name: "hora", songs: ["h1"], at: 3600 }
  mixer.plan_moment(hora)
  expect heard(edit mixer, 0) == "a"
  mixer.cancel_moment("hora")
  expect mixer.plan_moment(Plan { ..hora, songs: ["h1", "hh2"] }) fails :unknown_song("hh2")
  expect mixer.next_moment() is none
  expect heard(edit mixer, 200, reason: :filler) == "h1"
}

test "a song whose moment is called off plays on, but can't hold up the next moment" {
  var mixer = hora_at(0)
  mixer.plan_moment(Plan { name: "cake", songs: ["c"], at: 50 })
  expect heard(edit mixer, 0) == "h1"
  mixer.cancel_moment("hora")
  expect heard(edit mixer, 169) == "h1"
  expect heard(edit mixer, 170) == "c"
}

test "a cue stops a song whose moment was called off, even one of the same name" {
  var mixer = hora_at(0)
  expect heard(edit mixer, 0) == "h1"
  mixer.cancel_moment("hora")
  mixer.plan_moment(Plan { name: "hora", songs: ["c"], at: 5000 })
  mixer.cue_moment("hora")
  expect heard(edit mixer, 10) == "c"
}

test "a moment that's planned afresh starts with its first song, whatever it's called" {
  var mixer = hora_at(0)
  expect heard(edit mixer, 0) == "h1"
  mixer.cancel_moment("hora")
  expect heard(edit mixer, 10) == "h1"
  mixer.plan_moment(Plan { name: each("circle", "hora"), songs: ["h2", "h1"], at: 10 })

  expect heard(edit mixer, 10) == "h2"
  expect heard(edit mixer, 210) == "h1"
}

test "a moment waits two minutes at most, and it's a filler that gets cut short" {
  var mixer = hora_at(10)
  mixer.request("bubbie", "c")
  expect mixer.tick(0).preload?.starts_at == 130
  expect heard(edit mixer, 129) == "a"
  expect heard(edit mixer, 130) == "h1"
}

test "a cue starts a moment at once, and a song that had hardly begun plays again" {
  var mixer = hora_at(5000)
  mixer.request("bubbie", "c")
  expect heard(edit mixer, 0) == "c"
  cued_at: Seconds = each(99, 100)
  mixer.cue_moment("hora")
  expect heard(edit mixer, cued_at) == "h1"
  expect heard(edit mixer, cued_at + 200) == "h2"
  expect heard(edit mixer, cued_at + 400) == if cued_at == 99 { "c" } else { "a" }
}

test "a moment that's under way is interrupted by a cue, but not by the clock" {
  var mixer = hora_at(0)
  expect heard(edit mixer, 0) == "h1"
  mixer.plan_moment(Plan { name: "cake", songs: ["c"], at: 0 })
  expect heard(edit mixer, 199) == "h1" and heard(edit mixer, 200) == "h2"
  mixer.cue_moment("cake")
  expect heard(edit mixer, 210) == "c"
  expect heard(edit mixer, 410) == "h2"
}

test "a moment that a cue interrupted goes on before one that's only overdue" {
  var mixer = hora_at(100)
  expect heard(edit mixer, 100) == "h1"
  mixer.plan_moment(Plan { name: "candles", songs: ["b"], at: 50 })
  mixer.plan_moment(Plan { name: "cake", songs: ["c"], at: 5000 })
  mixer.cue_moment("cake")
  expect heard(edit mixer, 250) == "c"
  expect heard(edit mixer, 450) == "h2"
  expect heard(edit mixer, 650) == "b"
}

test "taking one cue back leaves another standing" {
  var mixer = hora_at(5000)
  mixer.plan_moment(Plan { name: "cake", songs: ["c"], at: 6000 })
  expect heard(edit mixer, 0) == "a"
  for name in ["hora", "cake"] { mixer.cue_moment(name) }
  if each(true, false) { mixer.cancel_moment("cake") } else { mixer.move_moment("cake", 6000) }
  expect heard(edit mixer, 10) == "h1"
}

test "putting a moment off stops its song, and keeps it" {
  var mixer = hora_at(0)
  expect heard(edit mixer, 0) == "h1"
  mixer.move_moment("hora", 390)
  expect heard(edit mixer, 190) == "a"
  expect heard(edit mixer, 390) == "h1"
}

test "once a moment that was cued or begun is put off, other songs play to their ends" {
  var mixer = hora_at(0)
  if each(true, false) { mixer.cue_moment("hora") } else { _ = mixer.tick(0) }
  mixer.move_moment("hora", 5000)
  track = mixer.tick(10).playing
  expect track?.song.id == "a"
  expect mixer.tick(11).playing == track and mixer.tick(209).playing == track
}

test "a second hora can reuse the first one's name and song, and waits for its own time" {
  var mixer = hora_at(0)
  for now in [0, 200, 400] { _ = mixer.tick(Seconds(now)) }
  mixer.plan_moment(Plan { name: "hora", songs: ["h1"], at: 600 })
  expect heard(edit mixer, 550) == "a"
  expect heard(edit mixer, 600) == "h1"
}

test "a bad plan is refused whole" {
  var mixer = hora_at(5000)
  expect mixer.ban("c")
  cake = Plan { name: "cake", songs: ["a"], at: 1000 }
  expect mixer.plan_moment(Plan { ..cake, name: "hora" }) fails :duplicate_moment("hora")
  expect mixer.plan_moment(Plan { ..cake, songs: [] }) fails :empty_moment("cake")
  expect mixer.plan_moment(Plan { ..cake, songs: ["a", "z"] }) fails :unknown_song("z")
  expect mixer.plan_moment(Plan { ..cake, songs: ["a", "c"] }) fails :banned("c")
  expect mixer.plan_moment(Plan { ..cake, songs: ["a", "a"] }) fails :reserved("a")
  expect mixer.plan_moment(Plan { ..cake, songs: ["a", "h2"] }) fails :reserved("h2")
  expect mixer.move_moment("cake", 0) fails :unknown_moment("cake")
  expect mixer.cancel_moment("cake") fails :unknown_moment("cake")
  expect heard(edit mixer, 0) == "a"
}
