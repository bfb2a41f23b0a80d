// Draws the reports and the times of a generated party.

import sim
import /src/party { Crowding, Track }
import /src/songs { Seconds }
import ./referee { Referee }
import ./reports { Guest, Occasion, Report, Tune, tune_of }

// Half the parties begin without some of their songs.
pub fn draw_catalog() -> List<Tune> {
  is_whole = Sim.below(2) == 0
  Tune.all.filter(_ => is_whole or Sim.below(2) == 0)
}

// All that's reported before the next tick.
pub fn draw_reports(referee: Referee, has_holds: Bool, is_long: Bool) -> List<Report> {
  count = Sim.below(if referee.now == 0 { 12 } else { 3 })
  var reports = List.filled_by(count, _ => draw_report(referee.now))
  if referee.playing is some(track) {
    if Sim.below(10) == 0 { reports.append(draw_second_thoughts(referee.now, track)) }
    if Sim.below(10) == 0 { reports.append(draw_busy_skip(referee.now, track)) }
  }

  if has_holds and Sim.below(4) == 0 { reports.append(draw_hold(referee.now, referee.playing)) }
  if is_long { reports.append(draw_encores(referee.played)) }
  reports
}

// Random lists of reports seldom build a busy party, so these are weighted by hand.
fn draw_report(now: Seconds) -> Report {
  tune = Tune.all[Sim.below(Tune.all.size)]
  other_tune = Tune.all[Sim.below(Tune.all.size)]
  occasion = Occasion.all[Sim.below(Occasion.all.size)]
  build_up = Seconds(sim.one_of([0, 1, 60, 239, 241, 600, Sim.below(900)]))

  // Round times are often tied.
  time = max(Int(now) + Sim.below(900) - 100, 0)
  at = Seconds(sim.one_of([time, time / 300 * 300]))

  match Sim.below(37) {
    0 => :ban(tune)
    1 => :skip
    2 | 3 => :floor(Crowding.all[Sim.below(3)])
    4 => :speech(true)
    5..=7 => :speech(false)
    8 | 9 => :plan(occasion, [tune], at, build_up)
    10 | 11 => :plan(occasion, [tune, other_tune], at, build_up)
    12 | 13 => :cue(occasion)
    14 | 15 => :move(occasion, at)
    16 => :cancel(occasion)
    17..=19 => :add(tune)
    else => :request(Guest.all[Sim.below(Guest.all.size)], tune)
  }
}

// The family calls off the moment that's playing, and plans another around the same song.
fn draw_second_thoughts(now: Seconds, track: Track) -> List<Report> {
  :moment(name) = track.reason else return []
  occasion = Occasion.from_name(name) else panic("not an occasion")
  var tunes = [tune_of(track), sim.one_of(Tune.all)]
  if Sim.below(2) == 0 { tunes.reverse() }
  [:cancel(occasion), :plan(sim.one_of(Occasion.all), tunes, now, 0)]
}

// The DJ skips the song that's playing, among other reports about it or its moment.
fn draw_busy_skip(now: Seconds, track: Track) -> List<Report> {
  tune = tune_of(track)
  other = sim.one_of(Occasion.all)
  own = if track.reason is :moment(name) { Occasion.from_name(name) else other } else { other }
  at = now + Seconds(sim.one_of([0, Sim.below(400)]))
  choices: List<Report> = [
    :request(sim.one_of(Guest.all), tune),
    :ban(tune),
    :speech(true),
    :move(own, at),
    :cue(own),
    :cancel(own),
    :cancel(other),
    :plan(own, [tune], at, 0),
    :plan(other, [tune], at, 0),
  ]

  var reports = List.filled_by(Sim.below(4), _ => sim.one_of(choices))
  reports.insert(Sim.below(reports.size + 1), :skip)
  reports
}

// The family holds a moment or lifts its hold, among other reports about it. It's often the one
// that's playing.
fn draw_hold(now: Seconds, playing: Track?) -> List<Report> {
  other = sim.one_of(Occasion.all)
  own = if playing?.reason is some(:moment(name)) {
    Occasion.from_name(name) else other
  } else {
    other
  }

  occasion = sim.one_of([own, other])

  // Round times are often tied.
  at = (now + Seconds(Sim.below(600))) / 300 * 300
  plan: Report = :plan(
    occasion,
    List.filled_by(1 + Sim.below(2), _ => sim.one_of(Tune.all)),
    at,
    sim.one_of([0, 300, 900]),
  )
  choices: List<Report> = [
    plan,
    plan,
    plan,
    :skip,
    :cue(occasion),
    :move(occasion, at),
    :lift(occasion),
  ]
  var reports = List.filled_by(Sim.below(3), _ => sim.one_of(choices))
  reports.push(if Sim.below(4) == 0 { :lift(occasion) } else { :hold(occasion) })
  if Sim.below(3) == 0 { reports.push(sim.one_of(choices)) }
  reports
}

// Guests ask for tunes that have played, whether or not they may yet.
fn draw_encores(played: [(Tune, Int)]) -> List<Report> {
  if played.is_empty() { return [] }
  List.filled_by(Sim.below(4), _ => :request(sim.one_of(Guest.all), sim.one_of(played).0))
}

// A time for the next tick. Half of them are just when the last tick's preload called for one.
pub fn draw_time(referee: Referee, preload: Track?, is_long: Bool) -> Seconds {
  is_on_time = Sim.below(2) == 0 and not referee.is_speech
  if is_on_time and preload is some(next) { return referee.next_change(next) }
  if is_long and Sim.below(4) == 0 { draw_end_of_hour(referee) } else { draw_near_edge(referee) }
}

// A time that's often within a second of one at which some rule changes its answer.
fn draw_near_edge(referee: Referee) -> Seconds {
  var edges: List<Int> = [referee.now]
  if referee.playing is some(track) {
    edges.extend([2, 1].map(parts => Int(track.starts_at) + track.song.length / parts))
  }

  if referee.next_booking() is some(next) {
    deadline = referee.due(next) + 2 * 60
    edges.extend([deadline, deadline - sim.one_of(Tune.all).length])
  }

  for booking in referee.bookings {
    edges.extend([0, 1, 2, 3].map(thirds => referee.due(booking) - thirds * booking.build_up / 3))
    if booking.is_held { edges.push(referee.due(booking) + 10 * 60) }
  }

  if referee.was_speech and referee.speeches.last() is some((start, _)) { edges.push(start + 60) }

  time = sim.one_of([sim.one_of(edges) + Sim.below(3) - 1, Int(referee.now) + Sim.below(150)])
  Seconds(max(time, referee.now))
}

// A time within a second of the end of some tune's hour, if that's still to come.
fn draw_end_of_hour(referee: Referee) -> Seconds {
  if referee.played.is_empty() { return referee.now }
  Seconds(max(sim.one_of(referee.played).1 + 60 * 60 + Sim.below(3) - 1, referee.now))
}
