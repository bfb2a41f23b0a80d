// Following the last song's tempo, and what that may cost a group.

import /mixer { Mixer }
import /src/party { Crowding }
import /src/songs { Song }
import ./helpers { heard, mixer_with, song }

// A party where the classmates' opener, at 120 beats per minute, plays from 0 to 200.
fn after_opener(catalog: [Song]) -> Mixer {
  var mixer = mixer_with([song("opener", 120)] + catalog)
  mixer.request("ari", "opener")
  expect heard(edit mixer, 0) == "opener"
  mixer
}

test "a song that blends goes before a more popular one that doesn't" {
  var mixer = after_opener([song("far", 90), song("near", 126)])
  for guest in ["bubbie", "zaidy"] { mixer.request(guest, "far") }
  mixer.request("bubbie", "near")
  expect heard(edit mixer, 200, transition: :blend) == "near"
  expect heard(edit mixer, 400, transition: :cut) == "far"
}

test "a filler follows the tempo, in half time if need be" {
  var mixer = after_opener([song("far", 90), song("half time", 61)])
  expect heard(edit mixer, 200) == "half time"
}

test "the tempo counts on a packed floor too, and not on an empty one" {
  var mixer = after_opener([song("waltz", 87), song("pop", 120)])
  mixer.request("bubbie", "waltz")
  mixer.request("ari", "pop")
  crowding = each(Crowding.all)
  mixer.report_floor(crowding)
  expect heard(edit mixer, 200) == if crowding is :empty { "waltz" } else { "pop" }
}

test "the tempo holds a group back for one song, and no more" {
  var mixer = after_opener([song("waltz", 87), song("pop 1", 120), song("pop 2", 120)])
  for id in ["pop 1", "pop 2"] { mixer.request("ari", id) }
  mixer.request("bubbie", "waltz")
  expect heard(edit mixer, 200) == "pop 1"
  expect heard(edit mixer, 400) == "waltz"
}

test "of two requests that are equally off the tempo, the group with fewer seconds has its own" {
  catalog = [
    song("filler", 120),
    song("sway", 100, length: 100),
    song("waltz", 80),
    song("ballad", 80),
  ]
  var mixer = after_opener(catalog)
  for id in ["sway", "waltz"] { mixer.request("bubbie", id) }
  mixer.request("ari", "ballad")
  expect heard(edit mixer, 200) == "filler" and heard(edit mixer, 400) == "sway"

  // The grandparents have now had 100 seconds, and the classmates 200.
  expect heard(edit mixer, 500) == "waltz"
  expect heard(edit mixer, 700) == "ballad"
}

test "a group that only lost a tie still has to follow the tempo" {
  var mixer = mixer_with([song("sway", 105), song("pop", 120), song("bridge", 112)])
  mixer.request("bubbie", "sway")
  mixer.request("ari", "pop")
  expect heard(edit mixer, 0) == "sway"
  expect heard(edit mixer, 200) == "bridge"
  expect heard(edit mixer, 400) == "pop"
}

test "the song that plays in a group's place leads toward its tempo" {
  var mixer = after_opener([song("sway", 105), song("faster", 128), song("slower", 112)])
  guest = each("ari", "mom")
  for id in ["faster", "slower"] { mixer.request(guest, id) }
  mixer.request("bubbie", "sway")
  expect heard(edit mixer, 200) == "slower"
  expect heard(edit mixer, 400, transition: :blend) == "sway"
}

test "a filler bridges to a request that doesn't blend" {
  var mixer = after_opener([song("sway", 105), song("faster", 128), song("slower", 112)])
  mixer.request("bubbie", "sway")
  expect heard(edit mixer, 200) == "slower"
  expect heard(edit mixer, 400) == "sway"
}

test "when nothing blends, a request goes before a filler" {
  var mixer = after_opener([song("filler", 90), song("waltz", 87)])
  mixer.request("bubbie", "waltz")
  expect heard(edit mixer, 200) == "waltz"
}

test "a banned song is cut off, and not blended into the next" {
  var mixer = after_opener([song("next", 120)])
  expect mixer.ban("opener")
  expect mixer.tick(10).playing?.transition == :cut
}

test "there's no tempo to follow after a speech, however short" {
  var mixer = mixer_with([song("a"), song("far", 90), song("near")])
  expect heard(edit mixer, 0) == "a"
  if each(true, false) {
    mixer.start_speech()
    expect heard(edit mixer, 150) == "silence"
    mixer.end_speech()
    expect heard(edit mixer, 155, transition: :cut) == "far"
  } else {
    expect heard(edit mixer, 200, transition: :blend) == "near"
  }
}
