// Requests, and how the groups take turns.

import /mixer { Mixer }
import /src/songs { Seconds }
import ./helpers { heard, mixer_with, plain_songs, seconds_played, song }

test "a request goes before the rest of the catalog" {
  var mixer = mixer_with([song("a"), song("b")])
  mixer.request("ari", "b")
  expect mixer.tick(0).playing?.reason == :request("classmates")
  expect heard(edit mixer, 0) == "b"
  expect mixer.tick(200).playing?.reason == :filler
}

test "thirty classmates don't drown out one grandparent" {
  var mixer = mixer_with([song("pop 1"), song("pop 2"), song("sway"), song("tumbalalaika")])
  for number in 0..30 {
    mixer.add_guest("classmate {number}", "classmates")
    for id in ["pop 1", "pop 2"] { mixer.request("classmate {number}", id) }
  }

  for id in ["sway", "tumbalalaika"] { mixer.request("bubbie", id) }
  expect heard(edit mixer, 0) == "sway"
  expect heard(edit mixer, 200) == "pop 1"
  expect heard(edit mixer, 400) == "tumbalalaika"
  expect heard(edit mixer, 600) == "pop 2"
}

test "turns go by seconds, and not by songs" {
  var mixer = mixer_with([song("long", length: 500), song("sway"), song("a"), song("b")])
  for id in ["long", "sway"] { mixer.request("bubbie", id) }
  for id in ["a", "b"] { mixer.request("ari", id) }
  expect heard(edit mixer, 0) == "long"
  expect heard(edit mixer, 500) == "a"
  expect heard(edit mixer, 700) == "b"
  expect heard(edit mixer, 900) == "sway"
}

test "a group that starts asking late goes first until it has caught up" {
  var mixer = mixer_with(plain_songs(["g1", "g2", "g3", "k1", "k2", "k3"]))
  for id in ["g1", "g2", "g3"] { mixer.request("bubbie", id) }
  expect heard(edit mixer, 0) == "g1" and heard(edit mixer, 200) == "g2"
  for id in ["k1", "k2", "k3"] { mixer.request("ari", id) }
  expect heard(edit mixer, 400) == "k1" and heard(edit mixer, 600) == "k2"
  expect heard(edit mixer, 800) == "g3" and heard(edit mixer, 1000) == "k3"
  expect heard(edit mixer, 1200) == "silence" and seconds_played(mixer) == [600, 0, 600]
}

test "a group is charged only for what was heard" {
  var mixer = mixer_with([song("a"), song("b"), song("filler")])
  mixer.request("bubbie", "a")
  mixer.request("ari", "b")
  expect heard(edit mixer, 0) == "a"
  mixer.skip("a")
  expect heard(edit mixer, 30) == "b"
  expect heard(edit mixer, 1000) == "filler"
  expect heard(edit mixer, 1200) == "silence"
  expect seconds_played(mixer) == [30, 0, 200]
}

test "a song that two groups want plays once, on the turn of one" {
  var mixer = mixer_with([song("a")])
  for guest in ["ari", "mom"] { mixer.request(guest, "a") }
  expect heard(edit mixer, 0) == "a"
  expect heard(edit mixer, 200) == "silence"
  expect seconds_played(mixer) == [0, 200, 0]
}

test "a second guest adds weight, and a repeat doesn't" {
  var mixer = mixer_with([song("first"), song("nagged"), song("popular")])
  mixer.request("noa", "first")
  for _ in 0..50 { mixer.request("ari", "nagged") }
  for guest in ["noa", "eli"] { mixer.request(guest, "popular") }
  expect heard(edit mixer, 0) == "popular"
  expect heard(edit mixer, 200) == "first"
  expect heard(edit mixer, 400) == "nagged"
}

test "requests keep their order when one is used up" {
  ids = ["a", "b", "c", "d"]
  var mixer = mixer_with(ids.map(id => song(id)))
  for id in ids { mixer.request("ari", id) }
  for at, id in ids { expect heard(edit mixer, Seconds(200 * at)) == id }
}

test "a request that can't be met says why" {
  var mixer = mixer_with([song("a"), song("b")])
  expect mixer.ban("b")
  expect heard(edit mixer, 0) == "a" and heard(edit mixer, 200) == "silence"
  expect mixer.request("ari", "a") fails :already_played("a")
  expect mixer.request("ari", "b") fails :banned("b")
  expect mixer.request("ari", "c") fails :unknown_song("c")
  expect mixer.request("stranger", "a") fails :unknown_guest("stranger")
}

test "a guest is in exactly one group" {
  var mixer = mixer_with([])
  expect mixer.add_guest("ari", "grandparents") fails :duplicate_guest("ari")
  expect mixer.add_guest("dov", "cousins") fails :unknown_group("cousins")
  expect Mixer.new(["cousins", "cousins"]) fails :duplicate_group("cousins")
}
