// The DJ's skips, alone and among other reports.

import /mixer { Mixer, Plan }
import ./helpers { heard, hora_at, just_the_hora, mixer_with, plain_songs, song }

test "a skipped song doesn't come back, and a second skip doesn't end the next one" {
  var mixer = mixer_with([song("a"), song("b")])
  expect heard(edit mixer, 0) == "a"
  mixer.skip("a")
  expect heard(edit mixer, 5) == "b"
  expect mixer.skip("a") fails :not_playing("a")
  expect heard(edit mixer, 6) == "b"
  expect heard(edit mixer, 205) == "silence"
}

test "a skip takes one song out of a moment" {
  var mixer = hora_at(0)
  expect heard(edit mixer, 0) == "h1"
  mixer.skip("h1")
  expect heard(edit mixer, 1) == "h2"
  expect heard(edit mixer, 201) == "a"
  expect mixer.cue_moment("hora") fails :unknown_moment("hora")
}

type Report = move_hora | plan_cake

// Skips a song, both ways: just before another report, and just after it.
fn skip_around(edit mixer: Mixer, id: Str, report: Report) {
  is_skip_first = each(true, false)
  if is_skip_first { mixer.skip(id) }
  match report {
    :move_hora => mixer.move_moment("hora", 210)
    :plan_cake => mixer.plan_moment(Plan { name: "cake", songs: [id], at: 210 })
  }

  if not is_skip_first { mixer.skip(id) }
}

test "a skipped song doesn't open a hora that's put off" {
  var mixer = hora_at(0, build_up: 900)
  expect heard(edit mixer, 0) == "h1"
  skip_around(edit mixer, "h1", :move_hora)
  expect heard(edit mixer, 10, transition: :cut) == "a" and mixer.tick(10).preload?.song.id == "h2"
  expect heard(edit mixer, 210) == "h2"
}

test "a moment whose last song is skipped is over, even if it's put off" {
  var mixer = hora_at(0, build_up: 900)
  expect heard(edit mixer, 0) == "h1" and heard(edit mixer, 200) == "h2"
  skip_around(edit mixer, "h2", :move_hora)
  expect heard(edit mixer, 205, transition: :cut) == "a" and mixer.next_moment() is none
  expect heard(edit mixer, 405) == "b"
}

test "a skipped song plays for a newly planned moment, and for nothing else" {
  var mixer = mixer_with(plain_songs(["a", "b", "c", "h1", "h2"]))
  expect heard(edit mixer, 0) == "a"
  skip_around(edit mixer, "a", :plan_cake)
  expect heard(edit mixer, 10, transition: :cut) == "b"
  if each(true, false) {
    expect heard(edit mixer, 210, reason: :moment("cake")) == "a"
  } else {
    mixer.cancel_moment("cake")
    expect mixer.request("ari", "a") fails :already_played("a")
    expect heard(edit mixer, 210) == "c"
  }
}

test "a song that's skipped out of one moment can be reserved once more, before or after the tick" {
  var mixer = hora_at(0, build_up: 900)
  expect heard(edit mixer, 0) == "h1"
  mixer.skip("h1")
  if each(true, false) { expect heard(edit mixer, 10) == "h2" }
  cake = Plan { name: "cake", songs: ["h1"], at: 210 }
  expect mixer.plan_moment(Plan { ..cake, songs: ["h1", "h2"] }) fails :reserved("h2")
  mixer.plan_moment(cake)
  expect mixer.plan_moment(Plan { ..cake, name: "candles" }) fails :reserved("h1")
  expect heard(edit mixer, 10) == "h2"
  expect heard(edit mixer, 210, reason: :moment("cake")) == "h1"
}

test "a moment whose last song is skipped can be planned again around that song" {
  var mixer = hora_at(0, build_up: 900)
  expect heard(edit mixer, 0) == "h1" and heard(edit mixer, 200) == "h2"
  mixer.skip("h2")
  mixer.plan_moment(Plan { name: "hora", songs: ["h2"], at: 410 })
  expect heard(edit mixer, 210, transition: :cut) == "a"
  expect heard(edit mixer, 410) == "h2"
}

test "a song that's skipped as its moment is held doesn't come back" {
  var mixer = hora_at(0, build_up: 900)
  expect heard(edit mixer, 0) == "h1"
  mixer.skip("h1")
  mixer.hold_moment("hora")
  expect mixer.held_moments() == just_the_hora(0, "h1")
  expect heard(edit mixer, 10) == "a"
  expect mixer.held_moments() == just_the_hora(0, "h2")
  mixer.cue_moment("hora")
  expect heard(edit mixer, 20) == "h2"
}

test "a plan that names a skipped song takes it out of a held moment at once" {
  var mixer = hora_at(0, others: [song("a")])
  expect heard(edit mixer, 0) == "h1"
  mixer.hold_moment("hora")
  mixer.skip("h1")
  expect mixer.held_moments() == just_the_hora(0, "h1")
  mixer.plan_moment(Plan { name: "finale", songs: ["h1"], at: 900 })
  expect mixer.held_moments() == just_the_hora(0, "h2")
  expect heard(edit mixer, 10, transition: :cut) == "a"
  expect mixer.tick(10).preload is some(next)
    and next.song.id == "h1"
    and next.reason == :moment("finale")
    and next.starts_at == 900
}

test "a request is refused from the skip on" {
  var mixer = mixer_with(plain_songs(["a", "b", "c", "h1", "h2"]))
  if each(true, false) { mixer.request("bubbie", "a") }
  expect heard(edit mixer, 0) == "a"
  mixer.skip("a")
  expect mixer.request("bubbie", "a") fails :already_played("a")
  mixer.request("bubbie", "b")
  expect heard(edit mixer, 1) == "b"
  _ = mixer.tick(3601)
  expect mixer.request("bubbie", "a") fails :already_played("a")
}

test "a song that has just been skipped is refused as banned or reserved first" {
  var mixer = hora_at(0, build_up: 900)
  expect heard(edit mixer, 0) == "h1"
  mixer.skip("h1")
  expect mixer.request("ari", "h1") fails :reserved("h1")
  mixer.plan_moment(Plan { name: "cake", songs: ["h1"], at: 900 })
  expect mixer.request("ari", "h1") fails :reserved("h1")
  mixer.cancel_moment("cake")
  expect mixer.request("ari", "h1") fails :already_played("h1")
  expect mixer.ban("h1")
  expect mixer.request("ari", "h1") fails :banned("h1")
}

test "no request brings back a skipped song, even once a new moment has played it" {
  var mixer = mixer_with([song("a")])
  mixer.request("ari", "a")
  expect heard(edit mixer, 0) == "a"
  mixer.request("bubbie", "a")
  mixer.skip("a")
  expect heard(edit mixer, each(10, 150, 200)) == "silence"
  if each(true, false) {
    mixer.plan_moment(Plan { name: "cake", songs: ["a"], at: 300 })
    expect heard(edit mixer, 300) == "a" and heard(edit mixer, 500) == "silence"
  }

  expect heard(edit mixer, 9000) == "silence"
  expect mixer.request("ari", "a") fails :already_played("a")
}
