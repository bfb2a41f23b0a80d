// Asking for a song that has already played.

import /mixer { Mixer, Plan }
import /src/songs { Seconds }
import ./helpers { heard, mixer_with, seconds_played, song }

// A party whose only song is a, which these guests have asked for.
fn asked_by(guests: [Text]) -> Mixer {
  var mixer = mixer_with([song("a")])
  for guest in guests { mixer.request(guest, "a") }
  mixer
}

// Plays a from 0 to 200, and waits out its hour in silence.
fn play_and_rest(edit mixer: Mixer) {
  expect heard(edit mixer, 0) == "a"
  expect heard(edit mixer, 200) == "silence" and heard(edit mixer, 3800) == "silence"
}

// Checks that a is refused up to this time, and then has Ari ask for it.
fn ask_no_sooner_than(edit mixer: Mixer, now: Seconds) {
  _ = mixer.tick(now - 1)
  expect mixer.request("ari", "a") fails :already_played("a")
  _ = mixer.tick(now)
  mixer.request("ari", "a")
}

test "a song can be asked for after an hour, and a request that came too soon is forgotten" {
  var mixer = asked_by(["ari"])
  expect heard(edit mixer, 0) == "a" and heard(edit mixer, 200) == "silence"
  _ = mixer.tick(3799)
  expect mixer.request("bubbie", "a") fails :already_played("a")
  decks = mixer.tick(3800)
  expect decks.playing is none and decks.preload is none
  mixer.request("bubbie", "a")
  expect heard(edit mixer, 3801, reason: :request("grandparents")) == "a"
}

test "the hour counts from the tick that found the song over" {
  var mixer = asked_by([])
  expect heard(edit mixer, 0, reason: :filler) == "a" and heard(edit mixer, 500) == "silence"
  ask_no_sooner_than(edit mixer, 4100)
}

test "a song that plays again is charged as usual, and begins another hour" {
  var mixer = asked_by(["ari"])
  play_and_rest(edit mixer)
  mixer.request("ari", "a")
  expect heard(edit mixer, 3800, reason: :request("classmates")) == "a"
  expect heard(edit mixer, 4000) == "silence" and seconds_played(mixer) == [0, 0, 400]
  ask_no_sooner_than(edit mixer, 7600)
}

test "old requests give a song neither weight nor a place in line" {
  var mixer = asked_by(["ari", "noa"])
  play_and_rest(edit mixer)
  mixer.add_song(song("b"))
  mixer.request("ari", "b")
  mixer.request("noa", "a")
  decks = mixer.tick(3800)
  expect decks.playing?.song.id == "b" and decks.preload?.song.id == "a"
}

test "playing a song uses up the other groups' requests too" {
  var mixer = asked_by(["bubbie", "ari"])
  expect heard(edit mixer, 0, reason: :request("grandparents")) == "a"
  play_and_rest(edit mixer)
  mixer.request("bubbie", "a")
  expect heard(edit mixer, 3800, reason: :request("grandparents")) == "a"
}

test "a moment's song comes back by request, and keeps that through a speech" {
  var mixer = asked_by([])
  mixer.plan_moment(Plan { name: "hora", songs: ["a"], at: 0 })
  play_and_rest(edit mixer)
  mixer.request("ari", "a")
  expect heard(edit mixer, 3800, reason: :request("classmates")) == "a"
  mixer.start_speech()
  expect heard(edit mixer, 3850) == "silence"
  mixer.end_speech()
  expect heard(edit mixer, 3860, reason: :request("classmates")) == "a"
  expect mixer.tick(3860).playing?.starts_at == 3860
}

test "a song that has rested is still refused if it's reserved or banned" {
  var mixer = asked_by([])
  play_and_rest(edit mixer)
  mixer.plan_moment(Plan { name: "finale", songs: ["a"], at: 9000 })
  expect mixer.request("ari", "a") fails :reserved("a")
  expect mixer.ban("a")
  expect mixer.request("ari", "a") fails :banned("a")
}

test "a request made while a song plays is used up with the rest" {
  var mixer = asked_by([])
  expect heard(edit mixer, 0) == "a" and heard(edit mixer, 199) == "a"
  mixer.request("bubbie", "a")
  expect heard(edit mixer, 200) == "silence" and heard(edit mixer, 9000) == "silence"
}

test "a moment that plays a song again uses up its new request, and begins another hour" {
  var mixer = asked_by([])
  play_and_rest(edit mixer)
  mixer.request("bubbie", "a")
  mixer.plan_moment(Plan { name: "finale", songs: ["a"], at: 3800 })
  expect heard(edit mixer, 3800, reason: :moment("finale")) == "a"
  expect heard(edit mixer, 4000) == "silence"
  ask_no_sooner_than(edit mixer, 7600)
  expect heard(edit mixer, 7600, reason: :request("classmates")) == "a"
}

test "a song's hour may end after the clock does" {
  var mixer = asked_by([])
  end = Seconds.max_value()
  expect heard(edit mixer, end - 3799) == "a" and heard(edit mixer, end - 3599) == "silence"
  expect heard(edit mixer, end) == "silence"
  expect mixer.request("ari", "a") fails :already_played("a")
}
