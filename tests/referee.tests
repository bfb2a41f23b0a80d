// Runs generated parties past a referee. It keeps its own record of what was reported and heard,
// and judges each tick by the rules in NOTES.md and README.md, with none of the mixer's code.

import sim
import /mixer { Decks, Held, Mixer, Plan, Upcoming }
import /src/party { Crowding, Reason, Track }
import /src/songs { Seconds, Song }
import ./helpers { mixer_with, seconds_played, song }

// Few songs and moments, so that reports often concern the same one.
table Tune | tempo: u16 | length: u32 | energy: Int {
  pop      | 120        | 200         | 4
  rock     | 126        | 150         | 5
  disco    | 114        | 240         | 3
  ballad   | 62         | 180         | 1
  waltz    | 87         | 170         | 2
  swing    | 170        | 90          | 4
  medley   | 140        | 600         | 5
  jingle   | 100        | 1           | 3
  funk     | 108        | 120         | 4
  polka    | 130        | 121         | 3
  tango    | 66         | 200         | 2
  techno   | 135        | 300         | 5
  lullaby  | 94         | 60          | 1
  twist    | 120        | 200         | 4
}

table Guest | group: Str {
  bubbie    | "grandparents"
  zaidy     | "grandparents"
  mom       | "parents"
  ari       | "classmates"
  noa       | "classmates"
}

type Occasion = hora | cake | candles

type Report =
  | add(Tune)
  | request(Guest, Tune)
  | ban(Tune)
  | skip
  | floor(Crowding)
  | speech(Bool)
  | plan(Occasion, List<Tune>, Seconds, Seconds)
  | cue(Occasion)
  | move(Occasion, Seconds)
  | cancel(Occasion)
  | hold(Occasion)
  | lift(Occasion)

// Random lists of reports seldom build a busy party, so these are weighted by hand.
fn draw_report(now: Seconds) -> Report {
  tune = Tune.all[Sim.below(Tune.all.size)]
  other_tune = Tune.all[Sim.below(Tune.all.size)]
  occasion = Occasion.all[Sim.below(Occasion.all.size)]
  build_up = Seconds(sim.one_of([0, 1, 60, 239, 241, 600, Sim.below(900)]))

  // Round times are often tied.
  time = max(Int(now) + Sim.below(900) - 100, 0)
  at = Seconds(sim.one_of([time, time / 300 * 300]))

  match Sim.below(37) {
    0 => :ban(tune)
    1 => :skip
    2 | 3 => :floor(Crowding.all[Sim.below(3)])
    4 => :speech(true)
    5..=7 => :speech(false)
    8 | 9 => :plan(occasion, [tune], at, build_up)
    10 | 11 => :plan(occasion, [tune, other_tune], at, build_up)
    12 | 13 => :cue(occasion)
    14 | 15 => :move(occasion, at)
    16 => :cancel(occasion)
    17..=19 => :add(tune)
    else => :request(Guest.all[Sim.below(Guest.all.size)], tune)
  }
}

// The family calls off the moment that's playing, and plans another around the same song.
fn draw_second_thoughts(now: Seconds, track: Track) -> List<Report> {
  :moment(name) = track.reason else return []
  occasion = Occasion.from_name(name) else panic("not an occasion")
  var tunes = [tune_of(track), sim.one_of(Tune.all)]
  if Sim.below(2) == 0 { tunes.reverse() }
  [:cancel(occasion), :plan(sim.one_of(Occasion.all), tunes, now, 0)]
}

// The DJ skips the song that's playing, among other reports about it or its moment.
fn draw_busy_skip(now: Seconds, track: Track) -> List<Report> {
  tune = tune_of(track)
  other = sim.one_of(Occasion.all)
  own = if track.reason is :moment(name) { Occasion.from_name(name) else other } else { other }
  at = now + Seconds(sim.one_of([0, Sim.below(400)]))
  choices: List<Report> = [
    :request(sim.one_of(Guest.all), tune),
    :ban(tune),
    :speech(true),
    :move(own, at),
    :cue(own),
    :cancel(own),
    :cancel(other),
    :plan(own, [tune], at, 0),
    :plan(other, [tune], at, 0),
  ]

  var reports = List.filled_by(Sim.below(4), _ => sim.one_of(choices))
  reports.insert(Sim.below(reports.size + 1), :skip)
  reports
}

// The family holds a moment or lifts its hold, among other reports about it. It's often the one
// that's playing.
fn draw_hold(now: Seconds, playing: Track?) -> List<Report> {
  other = sim.one_of(Occasion.all)
  own = if playing?.reason is some(:moment(name)) {
    Occasion.from_name(name) else other
  } else {
    other
  }

  occasion = sim.one_of([own, other])

  // Round times are often tied.
  at = (now + Seconds(Sim.below(600))) / 300 * 300
  plan: Report = :plan(
    occasion,
    List.filled_by(1 + Sim.below(2), _ => sim.one_of(Tune.all)),
    at,
    sim.one_of([0, 300, 900]),
  )
  choices: List<Report> = [
    plan,
    plan,
    plan,
    :skip,
    :cue(occasion),
    :move(occasion, at),
    :lift(occasion),
  ]
  var reports = List.filled_by(Sim.below(3), _ => sim.one_of(choices))
  reports.push(if Sim.below(4) == 0 { :lift(occasion) } else { :hold(occasion) })
  if Sim.below(3) == 0 { reports.push(sim.one_of(choices)) }
  reports
}

// Guests ask for tunes that have played, whether or not they may yet.
fn draw_encores(played: [(Tune, Int)]) -> List<Report> {
  if played.is_empty() { return [] }
  List.filled_by(Sim.below(4), _ => :request(sim.one_of(Guest.all), sim.one_of(played).0))
}

// Passes a report on, and returns whether it was accepted.
fn send(edit mixer: Mixer, report: Report, referee: Referee) -> Bool {
  {
    match report {
      :add(tune) => mixer.add_song(song_of(tune))
      :request(guest, tune) => mixer.request(guest.name, tune.name)
      :ban(tune) => expect mixer.ban(tune.name) == referee.catalog.has(tune)
      :skip => mixer.skip(referee.playing?.song.id else "")
      :floor(crowding) => mixer.report_floor(crowding)
      :speech(true) => mixer.start_speech()
      :speech(false) => mixer.end_speech()
      :plan(occasion, tunes, at, build_up) => {
        songs = tunes.map(tune => "{tune.name}")
        mixer.plan_moment(Plan { name: occasion.name, songs, at, build_up })
      }
      :cue(occasion) => mixer.cue_moment(occasion.name)
      :move(occasion, at) => mixer.move_moment(occasion.name, at)
      :cancel(occasion) => mixer.cancel_moment(occasion.name)
      :hold(occasion) => mixer.hold_moment(occasion.name)
      :lift(occasion) => mixer.lift_hold(occasion.name)
    }
  } catch _ {
    return false
  }

  true
}

// A moment, with the tunes that it has yet to finish.
data Booking {
  occasion: Occasion,
  tunes: List<Tune>,
  at: Int,
  build_up: Int,
  // It's 0 until the moment is cued or begins, and each cue is more urgent than the last.
  urgency: Int = 0,
  // The tune that it last started. A later booking of the same name has started none.
  started: Tune? = none,
  is_held: Bool = false,
}

type Referee {
  catalog: List<Tune>,
  now: Seconds = 0,
  playing: Track? = none,
  is_speech: Bool = false,
  // Whether the last tick came during a speech, and each speech's first and last tick so far.
  was_speech: Bool = false,
  speeches: List<(Int, Int)> = [],
  is_skipped: Bool = false,
  floor: Crowding = :dancing,
  // The tune that ended at this tick, unless it was cut for being forbidden.
  just_ended: Tune? = none,
  banned: List<Tune> = [],
  // Each playing that counted, with the tick that found it over.
  played: List<(Tune, Int)> = [],
  skipped: List<Tune> = [],
  bookings: List<Booking> = [],
  top_urgency: Int = 0,
  // Those made since their tunes last played.
  requests: List<(Guest, Tune)> = [],
  seconds: Map<Text, Int> = Map.of_pairs([("grandparents", 0), ("parents", 0), ("classmates", 0)]),
  // The groups that were owed a turn, and have waited for it since.
  passed_over: Set<Text> = Set(),
}

fn Referee.accepts(self, report: Report) -> Bool {
  match report {
    :add(tune) => not @catalog.has(tune)
    :request(_, tune) => {
      is_recent = @played.any(((other, end)) => other == tune and @now < end + 60 * 60)
      is_skipped = @skipped.has(tune) or (@is_skipped and @playing?.song.id == tune.name)
      @is_ordinary(tune) and not is_recent and not is_skipped
    }
    :skip => @playing is not none
    :ban(_) | :floor(_) | :speech(_) => true
    :plan(occasion, tunes, _, _) => {
      var after = copy self
      after.free_skipped(tunes)
      not after.is_planned(occasion) and Set.of(tunes).size == tunes.size and tunes.all(tune => {
        @catalog.has(tune) and not @banned.has(tune) and after.booking_of(tune) is none
      })
    }
    :cue(occasion) | :move(occasion, _) | :cancel(occasion) => @is_planned(occasion)
    :hold(occasion) | :lift(occasion) => @is_planned(occasion)
  }
}

fn Referee.note(edit self, report: Report) {
  match report {
    :add(tune) => @catalog.push(tune)
    :request(guest, tune) => @requests.push((guest, tune))
    :ban(tune) => {
      @banned.push(tune)
      @unbook(tune)
    }
    :skip => @is_skipped = true
    :floor(crowding) => @floor = crowding
    :speech(is_on) => @is_speech = is_on
    :plan(occasion, tunes, at, build_up) => {
      @free_skipped(tunes)
      @bookings.push(Booking { occasion, tunes, at, build_up })
    }
    :cue(occasion) => {
      @top_urgency += 1
      @rebook(occasion, at: @now, urgency: @top_urgency)
      @booking_for(occasion).is_held = false
    }
    :move(occasion, at) => @rebook(occasion, at, urgency: 0)
    :cancel(occasion) => @bookings.retain(booking => booking.occasion != occasion)
    :hold(occasion) => {
      edit booking = @booking_for(occasion)
      booking.is_held = true
      booking.urgency = 0
    }
    :lift(occasion) => {
      now = @now
      edit booking = @booking_for(occasion)
      if booking.is_held and booking.at < now { booking.at = now }
      booking.is_held = false
    }
  }
}

fn Referee.booking_for(self, occasion: Occasion) -> edit Booking {
  @bookings.first_where(booking => booking.occasion == occasion) else panic("not planned")
}

fn Referee.rebook(edit self, occasion: Occasion, at: Int, urgency: Int) {
  for edit booking in @bookings {
    if booking.occasion == occasion { booking = Booking { ..booking, at, urgency } }
  }
}

fn Referee.unbook(edit self, tune: Tune) {
  for edit booking in @bookings { booking.tunes.retain(other => other != tune) }
  @bookings.retain(booking => not booking.tunes.is_empty())
}

// Takes a skipped tune out of the booking that started it, if it's one of those that a plan wants.
fn Referee.free_skipped(edit self, wanted: [Tune]) {
  tune = tune_of(@playing else return)
  if @is_skipped and wanted.has(tune) and @booking_of(tune)?.started == tune { @unbook(tune) }
}

fn Referee.is_planned(self, occasion: Occasion) -> Bool {
  @bookings.any(booking => booking.occasion == occasion)
}

fn Referee.booking_of(self, tune: Tune) -> Booking? {
  @bookings.first_where(booking => booking.tunes.has(tune))
}

fn Referee.next_booking(self) -> Booking? {
  @bookings
    .filter(booking => not booking.is_held)
    .sorted_by(booking => (-booking.urgency, booking.at))
    .first()
}

fn Referee.due(self, booking: Booking) -> Int {
  (_, speech_end) = @speeches.last_where(((start, end)) => end - start >= 60) else return booking.at
  if booking.urgency > 0 { return booking.at }
  max(booking.at, min(speech_end + 4 * 60, speech_end + booking.build_up))
}

fn Referee.upcoming(self) -> Upcoming? {
  next = try @next_booking()
  var due = @due(next)
  if Tune.all.all(tune => not @is_free(tune) or @playing?.song.id == tune.name) {
    music_ends = @playing.map(track => Int(track.starts_at) + track.song.length) else @now
    due = max(min(due, music_ends), next.at)
  }

  Upcoming { name: next.occasion.name, due }
}

fn Referee.held(self) -> List<Held> {
  @bookings.sorted_by(booking => booking.at).filter(booking => booking.is_held).map(booking => {
    Held { name: booking.occasion.name, due: @due(booking), song: song_of(booking.tunes[0]) }
  })
}

fn song_of(tune: Tune) -> Song { song(tune.name, tune.tempo, tune.length, tune.energy) }

fn tune_of(track: Track) -> Tune {
  Tune.from_name(track.song.id) else panic("not in the catalog")
}

fn Referee.is_ordinary(self, tune: Tune) -> Bool {
  @catalog.has(tune) and not @banned.has(tune) and @booking_of(tune) is none
}

fn Referee.is_free(self, tune: Tune) -> Bool {
  @is_ordinary(tune)
    and (@played.all(pair => pair.0 != tune) or @requests.any(pair => pair.1 == tune))
}

fn Referee.is_forbidden(self, track: Track, now: Seconds) -> Bool {
  if @banned.has(tune_of(track)) { return true }
  booking = @booking_of(tune_of(track)) else return false
  booking.is_held or now < booking.at or track.reason != :moment(booking.occasion.name)
}

// Whether a moment needs the floor, and won't wait for this tune to end.
fn Referee.must_yield(self, tune: Tune) -> Bool {
  next = @next_booking() else return false
  if next.urgency > 0 { return not next.tunes.has(tune) }
  @booking_of(tune) is none and @now >= @due(next) + 2 * 60
}

// Moves the clock on, and takes the track off if it has a reason to stop.
fn Referee.pass_time(edit self, now: Seconds) {
  before = replace(edit @now, now)
  if @was_speech {
    @speeches[@speeches.size - 1].1 = now
  } else if @is_speech {
    @speeches.push((now, now))
  }

  @was_speech = @is_speech
  is_skipped = replace(edit @is_skipped, false)
  @just_ended = none

  track = @playing else return
  tune = tune_of(track)
  heard = min(Int(now) - track.starts_at, Int(tune.length))
  if track.reason is :request(group) { @seconds[group] += heard - (before - track.starts_at) }

  is_newly_booked = @booking_of(tune) is some(booking) and booking.started != tune
  is_cut = @is_forbidden(track, now) or is_newly_booked
  if is_cut or is_skipped or heard == tune.length or @is_speech or @must_yield(tune) {
    @playing = none
    if not is_cut { @just_ended = tune }
    if is_skipped or heard == tune.length or (not is_cut and 2 * heard >= tune.length) {
      @played.push((tune, now))
      @requests.retain(pair => pair.1 != tune)
      if is_skipped { @skipped.push(tune) }
      if not is_newly_booked { @unbook(tune) }
    }
  }
}

fn Referee.judge(edit self, now: Seconds, decks: Decks) {
  @pass_time(now)
  if decks.preload is some(next) {
    expect not @is_forbidden(next, next.starts_at)
  } else {
    left = Tune.all.filter(tune => @is_free(tune) or @booking_of(tune)?.is_held == false)
    expect left.all(tune => decks.playing?.song.id == tune.name)
  }

  if @playing is not none or @is_speech {
    expect decks.playing == @playing
    return
  }

  @playing = decks.playing
  can_warm_up = Tune.all.any(tune => @is_free(tune))
  is_due =
    @next_booking().map(next => now >= if can_warm_up { @due(next) } else { next.at }) else false
  track = decks.playing else {
    expect @bookings.all(booking => booking.is_held or now < booking.at) and not can_warm_up
    return
  }

  expect track.starts_at == now and not @is_forbidden(track, now)
  expect (track.transition is :blend)
    == (@just_ended is some(last) and blends(last, tune_of(track)))
  if is_due and @next_booking() is some(next) {
    expect track.reason == :moment(next.occasion.name) and tune_of(track) == next.tunes[0]
    for edit booking in @bookings {
      if booking.occasion == next.occasion { booking.started = next.tunes[0] }
    }

    if next.urgency == 0 {
      @top_urgency += 1
      @rebook(next.occasion, next.at, urgency: @top_urgency)
    }
  } else {
    @judge_choice(track)
  }
}

// How many stretches of 8% lie between two tempos, in the same, half or double time.
fn stretches(a: Tune, b: Tune) -> Int {
  x = Int(a.tempo)
  y = Int(b.tempo)
  pairs = [(x, y), (2 * x, y), (x, 2 * y)]
  var count = 0
  while pairs.all(((p, q)) => 100 * max(p, q) > (100 + 8 * count) * min(p, q)) { count += 1 }
  count
}

fn blends(a: Tune, b: Tune) -> Bool { stretches(a, b) <= 1 }

fn Referee.follows(self, tune: Tune) -> Bool {
  last = @just_ended else return true
  @floor is :empty or blends(last, tune)
}

// During a build-up, the tune that it leads to and the energy that it has reached.
fn Referee.build_up(self) -> (Tune, Int)? {
  first =
    try @bookings.sorted_by(booking => booking.at).first_where(booking => @is_building(booking))
  time_left = @due(first) - @now

  // A second that straddles two thirds belongs to the later one.
  steps_left = [1, 2].count(thirds => 3 * (time_left - 1) >= thirds * first.build_up)
  (first.tunes[0], max(first.tunes[0].energy - steps_left, 1))
}

fn Referee.is_building(self, booking: Booking) -> Bool {
  if @due(booking) - @now > booking.build_up { return false }
  if not booking.is_held { return @now < @due(booking) }
  booking.build_up > 0 and @now - @due(booking) < 10 * 60
}

fn Referee.is_short_enough(self, tune: Tune) -> Bool {
  next = @next_booking() else return true
  Int(@now) + tune.length <= @due(next) + 2 * 60
}

fn Referee.is_ready(self, tune: Tune) -> Bool {
  if @build_up() is some((_, energy)) and tune.energy + 1 < energy { return false }
  @is_short_enough(tune) and @is_free(tune)
}

fn Referee.energy_gap(self, tune: Tune) -> Int {
  if @build_up() is some((_, energy)) { return (tune.energy - energy).abs() }
  match @floor {
    :empty => max(4 - tune.energy, 0)
    :dancing => 0
    :packed => max(tune.energy - 3, 0)
  }
}

// The first of the tunes that fit best.
fn Referee.best_fit(self, tunes: [Tune], aim: Tune?) -> Tune? {
  tunes
    .sorted_by(tune => {
      (@energy_gap(tune), not @follows(tune), aim.map(goal => stretches(tune, goal)) else 0)
    })
    .first()
}

// A group's free requests, by most guests and then oldest first.
fn Referee.waiting(self, group: Str) -> List<Tune> {
  asks = Set.of(@requests).keys().filter(((guest, tune)) => guest.group == group and @is_free(tune))
  tunes = asks.map(pair => pair.1)
  Set.of(tunes).keys().sorted_by(tune => -tunes.count(other => other == tune))
}

fn Referee.ready(self, group: Str) -> List<Tune> { @waiting(group).filter(tune => @is_ready(tune)) }

fn Referee.suitable(self, group: Str) -> List<Tune> {
  @ready(group).filter(tune => @passed_over.has(group) or @follows(tune))
}

// The group with the fewest seconds of those that offer any tunes, and the best of its offer.
fn Referee.turn(self, offer: fn(Str) -> List<Tune>, aim: Tune?) -> (Reason, Tune)? {
  groups = @seconds.keys().sorted_by(group => @seconds[group])
  group = try groups.first_where(group => not offer(group).is_empty())
  (:request(group), try @best_fit(offer(group), aim))
}

fn Referee.filler(self, is_allowed: fn(Tune) -> Bool, aim: Tune?) -> (Reason, Tune)? {
  tunes = @catalog.filter(tune => is_allowed(tune) and @requests.all(pair => pair.1 != tune))
  (:filler, try @best_fit(tunes, aim))
}

// What should start when no moment is due.
fn Referee.choice(self) -> (Reason, Tune)? {
  goal = @build_up().map(pair => pair.0)
  owed = @turn(group => @ready(group), goal)
  turn = @turn(group => @suitable(group), goal)
  if turn is some((reason, _)) and owed is some((owed_reason, _)) and reason == owed_reason {
    return turn
  }

  bridge = owed.map(pair => pair.1) else goal
  if @turn(group => @suitable(group), bridge) is some((reason, tune)) {
    return if @follows(tune) { (reason, tune) } else { owed }
  }

  @filler(tune => @is_ready(tune) and @follows(tune), bridge)
    else owed
    else @filler(tune => @is_ready(tune), goal)
    else @last_resort(goal)
}

// What should start when no tune is ready.
fn Referee.last_resort(self, goal: Tune?) -> (Reason, Tune)? {
  filler = @filler(tune => @is_free(tune), goal) else return @turn(group => @waiting(group), goal)
  @turn(group => @livelier(group, filler.1), goal) else filler
}

fn Referee.livelier(self, group: Str, than: Tune) -> List<Tune> {
  @waiting(group).filter(tune => @is_short_enough(tune) and tune.energy > than.energy)
}

fn Referee.judge_choice(edit self, track: Track) {
  expect @choice() == (track.reason, tune_of(track))

  winning_seconds = if track.reason is :request(name) { @seconds[name] } else { Int.max_value() }
  for group, seconds in @seconds {
    // These don't rely on `choice`. A turn is lost only to keep the tempo, and only once.
    if seconds < winning_seconds and not @ready(group).is_empty() {
      expect @follows(tune_of(track))
      expect not @ready(group).any(tune => @follows(tune))
      expect not @passed_over.has(group)
    }

    is_held_back = @suitable(group).is_empty() and not @ready(group).is_empty()
    if seconds <= winning_seconds and is_held_back { @passed_over.add(group) }
  }

  if track.reason is :request(name) { @passed_over.swap_remove(name) }
}

// A time for the next tick. It's often within a second of one at which some rule changes its
// answer.
fn Referee.draw_time(self) -> Seconds {
  var edges: List<Int> = [@now]
  if @playing is some(track) {
    edges.extend([2, 1].map(parts => Int(track.starts_at) + track.song.length / parts))
  }

  if @next_booking() is some(next) {
    deadline = @due(next) + 2 * 60
    edges.extend([deadline, deadline - sim.one_of(Tune.all).length])
  }

  for booking in @bookings {
    edges.extend([0, 1, 2, 3].map(thirds => @due(booking) - thirds * booking.build_up / 3))
    if booking.is_held { edges.push(@due(booking) + 10 * 60) }
  }

  if @was_speech and @speeches.last() is some((start, _)) { edges.push(start + 60) }

  time = sim.one_of([sim.one_of(edges) + Sim.below(3) - 1, Int(@now) + Sim.below(150)])
  Seconds(max(time, @now))
}

// A time within a second of the end of some tune's hour, if that's still to come.
fn Referee.draw_end_of_hour(self) -> Seconds {
  if @played.is_empty() { return @now }
  Seconds(max(sim.one_of(@played).1 + 60 * 60 + Sim.below(3) - 1, @now))
}

// When the preload starts, or the silence before it does.
fn Referee.next_change(self, preload: Track) -> Seconds {
  track = @playing else return preload.starts_at
  min(track.starts_at + track.song.length, preload.starts_at)
}

fn judge_parties(has_holds: Bool, is_long: Bool = false) {
  for _ in 0..if is_long { 4 } else { 10 } {
    // Half the parties begin without some of their songs.
    is_whole = Sim.below(2) == 0
    catalog = Tune.all.filter(_ => is_whole or Sim.below(2) == 0)

    // The second mixer also hears every request again after each report.
    var mixer = mixer_with(catalog.map(song_of)), nagged = copy mixer
    var referee = Referee { catalog }
    var preload: Track? = none
    for _ in 0..if is_long { 60 } else { 25 } {
      report_count = Sim.below(if referee.now == 0 { 12 } else { 3 })
      var reports = List.filled_by(report_count, _ => draw_report(referee.now))
      if referee.playing is some(track) and Sim.below(10) == 0 {
        reports.append(draw_second_thoughts(referee.now, track))
      }

      if referee.playing is some(track) and Sim.below(10) == 0 {
        reports.append(draw_busy_skip(referee.now, track))
      }

      if has_holds and Sim.below(4) == 0 { reports.append(draw_hold(referee.now, referee.playing)) }
      if is_long { reports.append(draw_encores(referee.played)) }

      for report in reports {
        is_accepted = send(edit mixer, report, referee)
        expect send(edit nagged, report, referee) == is_accepted
        expect is_accepted == referee.accepts(report)
        if is_accepted { referee.note(report) }
        expect mixer.next_moment() == referee.upcoming()
        expect mixer.held_moments() == referee.held()
        for (guest, tune) in referee.requests {
          _ = send(edit nagged, :request(guest, tune), referee)
        }
      }

      is_on_time = Sim.below(2) == 0 and not referee.is_speech
      now = if is_on_time and preload is some(next) {
        referee.next_change(next)
      } else if is_long and Sim.below(4) == 0 {
        referee.draw_end_of_hour()
      } else {
        referee.draw_time()
      }

      decks = mixer.tick(now)
      expect nagged.tick(now) == decks
      if reports.is_empty() and not referee.is_speech and preload is some(next) {
        if now < next.starts_at { expect decks.preload == next }
        if is_on_time and now == next.starts_at { expect decks.playing == next }
      }

      preload = decks.preload
      if preload is some(next) and mixer.next_moment() is some(upcoming) {
        expect next.reason != :moment(upcoming.name) or upcoming.due <= next.starts_at
      }

      referee.judge(now, decks)
      expect mixer.next_moment() == referee.upcoming()
      expect mixer.held_moments() == referee.held()
      expect seconds_played(mixer).map(seconds => Int(seconds)) == referee.seconds.values()
    }
  }
}

test "a generated party keeps every rule" (_seed: u32) { judge_parties(has_holds: false) }

test "a generated party with holds keeps every rule" (_seed: u32) { judge_parties(has_holds: true) }

test "a generated party of many hours keeps every rule" (_seed: u32) {
  judge_parties(has_holds: true, is_long: true)
}
