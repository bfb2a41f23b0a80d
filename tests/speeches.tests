// Speeches, and the warm-up that follows a long one.

import /mixer { Mixer, Plan, Upcoming }
import /src/songs { Seconds }
import ./helpers { heard, hora_at, mixer_with, seconds_played, song }

// A party with the hora at 1000 and the cake at 1500, where a speech began at 0.
fn during_speech() -> Mixer {
  lively = ["birthday", "a", "b", "c"].map(id => song(id, energy: 5))
  catalog = [song("waltz", energy: 1)] + lively
  var mixer = hora_at(1000, build_up: 900, hora: [song("hava nagila", energy: 5)], others: catalog)
  mixer.plan_moment(Plan { name: "cake", songs: ["birthday"], at: 1500 })
  mixer.start_speech()
  expect heard(edit mixer, 0) == "silence"
  mixer
}

test "a speech stops the music, and costs the interrupted group only what it heard" {
  var mixer = mixer_with([song("a"), song("sway")])
  mixer.request("bubbie", "sway")
  expect heard(edit mixer, 0) == "sway"
  mixer.start_speech()
  expect heard(edit mixer, 20) == "silence"

  preload = mixer.tick(500).preload
  expect preload?.song.id == "sway" and preload?.transition == :cut
  mixer.end_speech()
  expect mixer.tick(500).playing == preload
  expect seconds_played(mixer) == [20, 0, 0]
}

test "a speech that ends in good time changes no plans" {
  var mixer = during_speech()
  mixer.end_speech()
  expect heard(edit mixer, 760) == "a"
  expect mixer.next_moment() == Upcoming { name: "hora", due: 1000 }
}

test "after a long speech the floor warms up for the hora, and the cake keeps its time" {
  var mixer = during_speech()
  expect heard(edit mixer, 1050) == "silence"
  mixer.end_speech()
  expect heard(edit mixer, 1100) == "a"
  expect mixer.next_moment() == Upcoming { name: "hora", due: 1340 }
  expect heard(edit mixer, 1300) == "b"
  expect heard(edit mixer, 1460) == "hava nagila"
  expect heard(edit mixer, 1660) == "birthday"
  expect mixer.next_moment() == Upcoming { name: "cake", due: 1500 }
}

test "the warm-up is as long as the build-up, and four minutes at most" {
  (build_up, due) = each((1, 1001), (60, 1060), (239, 1239), (240, 1240), (241, 1240))
  catalog = [song("a", length: Seconds(due - 1000))]
  var mixer = hora_at(500, Seconds(build_up), hora: [song("hava nagila")], others: catalog)
  mixer.start_speech()
  expect heard(edit mixer, 0) == "silence"
  mixer.end_speech()
  expect heard(edit mixer, 1000) == "a"
  expect mixer.next_moment() == Upcoming { name: "hora", due }
  expect heard(edit mixer, Seconds(due)) == "hava nagila"
}

test "with no song to warm the floor up, a moment waits only for its own time" {
  var mixer = during_speech()
  for id in ["waltz", "a", "b", "c"] { expect mixer.ban(id) }
  mixer.end_speech()
  expect heard(edit mixer, 900) == "silence" and heard(edit mixer, 999) == "silence"
  expect heard(edit mixer, 1000) == "hava nagila"
}

test "a warm-up ends when the songs run out" {
  var mixer = during_speech()
  for id in ["waltz", "b", "c"] { expect mixer.ban(id) }
  mixer.end_speech()
  expect heard(edit mixer, 1100) == "a"
  expect heard(edit mixer, 1300) == "hava nagila"
}

test "moments that a speech ran past keep their order" {
  var mixer = during_speech()
  mixer.end_speech()
  expect heard(edit mixer, 3000) == "a"
  expect heard(edit mixer, 3240) == "hava nagila"
  expect heard(edit mixer, 3440) == "birthday"
}

test "a moment without a build-up follows the speech at once" {
  var mixer = during_speech()
  mixer.cancel_moment("hora")
  mixer.end_speech()
  expect heard(edit mixer, 3000) == "birthday"
}

test "a cue waits for the speech to end, and needs no warm-up" {
  var mixer = during_speech()
  mixer.cue_moment("hora")
  expect heard(edit mixer, 100) == "silence"
  mixer.end_speech()
  expect heard(edit mixer, 110) == "hava nagila"
}

test "a hora that a speech interrupts starts again straight after it" {
  var mixer = during_speech()
  mixer.end_speech()
  expect heard(edit mixer, 0) != "silence" and heard(edit mixer, 1000) == "hava nagila"
  mixer.start_speech()
  expect heard(edit mixer, 1030) == "silence"
  mixer.end_speech()
  expect heard(edit mixer, 1100) == "hava nagila"
}

test "two moments that are cued during a speech both follow it, the later cue first" {
  var mixer = during_speech()
  for name in ["hora", "cake"] { mixer.cue_moment(name) }
  mixer.end_speech()
  expect heard(edit mixer, 100) == "birthday"
  expect heard(edit mixer, 300) == "hava nagila"
}

test "a short announcement stops the music, but doesn't put the hora off" {
  var mixer = hora_at(200, build_up: 900)
  expect heard(edit mixer, 0) == "a"
  mixer.start_speech()
  expect heard(edit mixer, 195) == "silence"
  mixer.end_speech()
  expect heard(edit mixer, 200) == "h1"
}

test "a speech earns a warm-up from its 60th second, while it's still going on" {
  var mixer = hora_at(200, build_up: 900)
  expect heard(edit mixer, 0) == "a"
  mixer.start_speech()
  expect heard(edit mixer, 150) == "silence"
  expect mixer.tick(209).preload?.song.id == "h1" and mixer.next_moment()?.due == 200

  (end, next, due) = each((209, "h1", 200), (210, "b", 450))
  expect mixer.tick(Seconds(end)).preload?.song.id == next and mixer.next_moment()?.due == due
  mixer.end_speech()
  expect heard(edit mixer, Seconds(end)) == next
}

test "a short announcement leaves an earlier speech's warm-up as it was" {
  var mixer = hora_at(200, build_up: 900)
  mixer.start_speech()
  expect heard(edit mixer, 0) == "silence"
  mixer.end_speech()
  expect heard(edit mixer, 300) == "a" and mixer.next_moment()?.due == 540
  mixer.start_speech()
  expect heard(edit mixer, 420) == "silence"
  mixer.end_speech()
  expect heard(edit mixer, 430) == "b" and mixer.next_moment()?.due == 540
  expect heard(edit mixer, 630) == "h1"
}

test "two speeches are measured alone, unless no tick comes between them" {
  var mixer = hora_at(200, build_up: 900)
  mixer.start_speech()
  expect heard(edit mixer, 100) == "silence" and heard(edit mixer, 140) == "silence"
  mixer.end_speech()
  has_tick_between = each(true, false)
  if has_tick_between { expect heard(edit mixer, 140) == "a" }
  mixer.start_speech()
  expect heard(edit mixer, 140) == "silence"
  mixer.end_speech()
  expect heard(edit mixer, 180) == "a"
  expect mixer.next_moment()?.due == if has_tick_between { 200 } else { 420 }
}

// A party with no ordinary songs and a hora at 300, where a speech began at 0.
fn with_only_the_hora() -> Mixer {
  var mixer = hora_at(300, build_up: 900, hora: [song("h")], others: [])
  mixer.start_speech()
  expect heard(edit mixer, 0) == "silence"
  mixer
}

test "the warm-up that's reported ends when the songs will run out" {
  var mixer = with_only_the_hora()
  mixer.end_speech()
  decks = mixer.tick(200)
  expect decks.playing is none and decks.preload?.song.id == "h" and decks.preload?.starts_at == 300
  expect mixer.next_moment() == Upcoming { name: "hora", due: 300 }
  mixer.add_song(song("a", length: 150))
  expect mixer.next_moment()?.due == 440
  expect heard(edit mixer, 200) == "a" and mixer.next_moment()?.due == 350
  expect heard(edit mixer, 350) == "h"
}

test "the last song makes a moment due neither before its time nor after its warm-up" {
  (length, due) = each((99, 300), (101, 301), (239, 439), (241, 440))
  var mixer = with_only_the_hora()
  mixer.add_song(song("a", length: Seconds(length)))
  mixer.end_speech()
  expect heard(edit mixer, 200) == "a" and mixer.next_moment()?.due == due
}

test "with no song left, a late moment is due at the last tick, but a held one is listed as before" {
  var mixer = with_only_the_hora()
  expect heard(edit mixer, 500) == "silence" and mixer.next_moment()?.due == 500
  mixer.hold_moment("hora")
  expect mixer.held_moments().map(held => held.due) == [740]
}

test "a song that has played is left to warm up with only once it's asked for again" {
  var mixer = hora_at(4000, build_up: 900, hora: [song("h")], others: [song("a")])
  expect heard(edit mixer, 0) == "a"
  mixer.start_speech()
  expect heard(edit mixer, 200) == "silence" and heard(edit mixer, 3900) == "silence"
  expect mixer.next_moment()?.due == 4000
  mixer.request("ari", "a")
  expect mixer.next_moment()?.due == 4140
  expect mixer.ban("a")
  expect mixer.next_moment()?.due == 4000
}

test "an announcement that uses up the last song ends the warm-up, and that's reported" {
  var mixer = with_only_the_hora()
  mixer.add_song(song("a"))
  mixer.end_speech()
  expect heard(edit mixer, 200) == "a" and mixer.next_moment()?.due == 400
  mixer.start_speech()
  expect mixer.next_moment()?.due == 400
  expect mixer.tick(320).preload?.starts_at == 320 and mixer.next_moment()?.due == 320
  mixer.end_speech()
  expect heard(edit mixer, 325) == "h"
}
