// The track that's loaded to play next.

import /src/songs { Seconds }
import ./helpers { heard, hora_at, mixer_with, seconds_played, song }

test "the preload counts the rest of the song that's playing" {
  var mixer = mixer_with([song("sway"), song("waltz"), song("pop")])
  for id in ["sway", "waltz"] { mixer.request("bubbie", id) }
  mixer.request("ari", "pop")

  preload = mixer.tick(0).preload
  expect preload?.song.id == "pop" and preload?.starts_at == 200
  expect seconds_played(mixer) == [0, 0, 0]
  expect mixer.tick(200).playing == preload
}

test "a song that's banned after it was preloaded doesn't play" {
  var mixer = mixer_with([song("a"), song("b"), song("c")])
  expect mixer.tick(0).preload?.song.id == "b"
  expect mixer.ban("b")
  if each(true, false) { expect mixer.tick(199).preload?.song.id == "c" }
  expect heard(edit mixer, 200) == "c"
}

test "a late request still gets its turn" {
  var mixer = mixer_with([song("a"), song("b"), song("sway")])
  expect mixer.tick(0).preload?.song.id == "b"
  mixer.request("bubbie", "sway")
  expect mixer.tick(199).preload?.song.id == "sway"
}

test "a moment is preloaded when a silence comes before it" {
  at: Seconds = each(201, 5000)
  var mixer = hora_at(at, hora: [song("hava nagila")], others: [song("a")])
  preload = mixer.tick(0).preload
  expect preload?.song.id == "hava nagila" and preload?.starts_at == at
  expect preload?.transition == :cut

  is_speech = each(false, true)
  if is_speech { mixer.start_speech() }
  decks = mixer.tick(200)
  expect decks.playing is none and decks.preload == preload
  if is_speech { mixer.end_speech() }
  expect mixer.tick(at).playing == preload
}

test "nothing is preloaded after the last song, or past the end of the clock" {
  var mixer = mixer_with([song("a")])
  expect mixer.tick(0).preload is none
  for id in ["b", "c"] { mixer.add_song(song(id)) }
  decks = mixer.tick(u32.max_value())
  expect decks.playing?.song.id == "b" and decks.preload is none
}

test "a tick that's a second late starts a moment that has come due, and not the preload" {
  var mixer = hora_at(200, hora: [song("h")], others: [song("a", length: 199), song("b")])
  expect heard(edit mixer, 0) == "a"
  preload = mixer.tick(198).preload
  expect preload?.song.id == "b" and preload?.starts_at == 199
  if each(true, false) {
    decks = mixer.tick(199)
    expect decks.playing?.song.id == "b"
    expect decks.preload?.song.id == "h" and decks.preload?.starts_at == 320
  } else {
    expect heard(edit mixer, 200, transition: :blend) == "h"
  }
}
