// The family's bans.

import /mixer { Plan }
import ./helpers { heard, hora_at, mixer_with, plain_songs, song }

test "a banned song doesn't play, even when nothing else is left" {
  var mixer = mixer_with([song("chicken dance"), song("b")])
  expect mixer.ban("chicken dance")
  expect heard(edit mixer, 0) == "b"
  expect heard(edit mixer, 200) == "silence"
}

test "a ban stops the song that's playing" {
  var mixer = mixer_with([song("a"), song("b")])
  expect heard(edit mixer, 0) == "a"
  expect mixer.ban("a")
  expect heard(edit mixer, 0) == "b"
}

test "a ban says whether the catalog has the song, however often it's made" {
  var mixer = mixer_with([song("chicken dance")])
  for _ in 0..2 {
    expect not mixer.ban("chiken dance") and mixer.ban("chicken dance")
  }
}

test "a song that was banned before it was added doesn't play" {
  var mixer = mixer_with([])
  expect not mixer.ban("x")
  mixer.add_song(song("x"))
  decks = mixer.tick(0)
  expect decks.playing is none and decks.preload is none
}

test "a banned id is refused as banned, before and after its song is added" {
  var mixer = mixer_with(plain_songs(["a", "b", "c", "h1", "h2"]))
  cake = Plan { name: "cake", songs: ["x"], at: 0 }
  expect not mixer.ban("x")
  expect mixer.request("stranger", "x") fails :unknown_guest("stranger")
  expect mixer.request("ari", "x") fails :banned("x")
  expect mixer.plan_moment(cake) fails :banned("x")

  mixer.add_song(song("x"))
  expect mixer.request("ari", "x") fails :banned("x")
  expect mixer.plan_moment(cake) fails :banned("x")
  for id in ["x", "a", "b", "c", "h1", "h2"] { expect mixer.ban(id) }
  decks = mixer.tick(0)
  expect decks.playing is none and decks.preload is none
}

test "a ban beats the requests that came before it" {
  var mixer = mixer_with([song("a")])
  mixer.request("ari", "a")
  expect mixer.ban("a")
  expect heard(edit mixer, 0) == "silence"
}

test "a ban takes one song out of a moment" {
  var mixer = hora_at(0)
  expect heard(edit mixer, 0) == "h1"
  expect mixer.ban("h1")
  expect heard(edit mixer, 1) == "h2"
  expect heard(edit mixer, 201) == "a"
  expect mixer.cue_moment("hora") fails :unknown_moment("hora")
}
