// Whether a song that stops has played.

import /mixer { Mixer, Plan }
import /src/songs { Seconds }
import ./helpers { heard, hora_at, mixer_with, song }

fn held_songs(mixer: Mixer) -> List<Text> { mixer.held_moments().map(held => held.song.id) }

test "a song that's reserved in its last second has played, and the new moment keeps it" {
  var mixer = mixer_with([song("a"), song("b")])
  mixer.request("ari", "a")
  expect heard(edit mixer, 0) == "a" and heard(edit mixer, 199) == "a"
  mixer.plan_moment(Plan { name: "finale", songs: ["a"], at: 9000 })
  expect heard(edit mixer, 200, transition: :cut) == "b"
  expect mixer.tick(200).preload is some(next)
    and next.song.id == "a"
    and next.reason == :moment("finale")

  mixer.cancel_moment("finale")
  expect heard(edit mixer, 400) == "silence" and heard(edit mixer, 3799) == "silence"
  expect mixer.request("ari", "a") fails :already_played("a")
  expect heard(edit mixer, 3800) == "silence"
  mixer.request("ari", "a")
}

test "a song leaves a moment that's held in its last second, and the last song ends the moment" {
  var mixer = hora_at(0, others: [song("a")])
  expect heard(edit mixer, 0) == "h1" and heard(edit mixer, 199) == "h1"
  mixer.hold_moment("hora")
  expect heard(edit mixer, 200, transition: :cut) == "a" and held_songs(mixer) == ["h2"]
  mixer.cue_moment("hora")
  expect heard(edit mixer, 210) == "h2" and heard(edit mixer, 409) == "h2"
  mixer.hold_moment("hora")
  _ = mixer.tick(410)
  expect mixer.held_moments() == []
  expect mixer.cue_moment("hora") fails :unknown_moment("hora")
}

test "a song that's cut a second before its end stays in its moment" {
  var mixer = hora_at(0, others: [song("a")])
  expect heard(edit mixer, 0) == "h1" and heard(edit mixer, 199) == "h1"
  mixer.hold_moment("hora")
  expect heard(edit mixer, 199, transition: :cut) == "a" and held_songs(mixer) == ["h1"]
}

test "a song leaves a moment that's moved in its last second, however late the tick is" {
  var mixer = hora_at(0, others: [song("a")])
  expect heard(edit mixer, 0) == "h1" and heard(edit mixer, 199) == "h1"
  mixer.move_moment("hora", 1000)
  expect heard(edit mixer, each(200, 700), transition: :cut) == "a"
  expect heard(edit mixer, 1000) == "h2" and heard(edit mixer, 1199) == "h2"
  mixer.move_moment("hora", 5000)
  expect heard(edit mixer, 1200) == "silence" and mixer.next_moment() is none
}

test "a moment that's planned afresh in its song's last second keeps that song" {
  var mixer = hora_at(0, others: [song("a")])
  expect heard(edit mixer, 0) == "h1" and heard(edit mixer, 199) == "h1"
  mixer.cancel_moment("hora")
  mixer.plan_moment(Plan { name: "hora", songs: ["h1", "h2"], at: 0 })
  expect heard(edit mixer, 200, transition: :cut) == "h1"
    and mixer.tick(200).playing?.starts_at == 200
  expect heard(edit mixer, 400) == "h2"
}

test "a short speech ends the hora if half of its last song was heard, and else starts that again" {
  var mixer = hora_at(0, hora: [song("h")], others: [song("a")])
  expect heard(edit mixer, 0) == "h"
  stopped_at: Seconds = each(99, 100)
  mixer.start_speech()
  expect heard(edit mixer, stopped_at) == "silence"
  mixer.end_speech()
  if stopped_at == 100 {
    expect heard(edit mixer, 105) == "a" and mixer.next_moment() is none
    expect mixer.cue_moment("hora") fails :unknown_moment("hora")
  } else {
    expect heard(edit mixer, 105, reason: :moment("hora")) == "h"
    expect mixer.tick(105).playing?.starts_at == 105
  }
}
