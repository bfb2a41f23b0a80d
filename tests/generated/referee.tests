// A plain model of the mixer. It keeps its own record of what was reported and heard, and judges
// each tick by the rules in NOTES.md and README.md, with none of the mixer's code.

import /mixer { Decks, Held, Upcoming }
import /src/party { Crowding, Reason, Track }
import /src/songs { Seconds }
import ./reports { Guest, Occasion, Report, Tune, song_of, tune_of }

// A moment, with the tunes that it has yet to finish.
pub data Booking {
  occasion: Occasion,
  tunes: List<Tune>,
  at: Int,
  build_up: Int,
  // It's 0 until the moment is cued or begins, and each cue is more urgent than the last.
  urgency: Int = 0,
  // The tune that it last started. A later booking of the same name has started none.
  started: Tune? = none,
  is_held: Bool = false,
}

pub data Referee {
  catalog: List<Tune>,
  now: Seconds = 0,
  playing: Track? = none,
  is_speech: Bool = false,
  // Whether the last tick came during a speech, and each speech's first and last tick so far.
  was_speech: Bool = false,
  speeches: List<(Int, Int)> = [],
  is_skipped: Bool = false,
  floor: Crowding = :dancing,
  // The tune that ended at this tick, unless it was cut for being forbidden.
  just_ended: Tune? = none,
  banned: List<Tune> = [],
  // Each playing that counted, with the tick that found it over.
  played: List<(Tune, Int)> = [],
  skipped: List<Tune> = [],
  bookings: List<Booking> = [],
  top_urgency: Int = 0,
  // Those made since their tunes last played.
  requests: List<(Guest, Tune)> = [],
  seconds: Map<Text, Int> = Map.of_pairs([("grandparents", 0), ("parents", 0), ("classmates", 0)]),
  // The groups that were owed a turn, and have waited for it since.
  passed_over: Set<Text> = Set(),
}

pub fn Referee.accepts(self, report: Report) -> Bool {
  match report {
    :add(tune) => not @catalog.has(tune)
    :request(_, tune) => {
      is_recent = @played.any(((other, end)) => other == tune and @now < end + 60 * 60)
      is_skipped = @skipped.has(tune) or (@is_skipped and @playing?.song.id == tune.name)
      @is_ordinary(tune) and not is_recent and not is_skipped
    }
    :skip => @playing is not none
    :ban(_) | :floor(_) | :speech(_) => true
    :plan(occasion, tunes, _, _) => {
      var after = copy self
      after.free_skipped(tunes)
      not after.is_planned(occasion) and Set.of(tunes).size == tunes.size and tunes.all(tune => {
        @catalog.has(tune) and not @banned.has(tune) and after.booking_of(tune) is none
      })
    }
    :cue(occasion) | :move(occasion, _) | :cancel(occasion) => @is_planned(occasion)
    :hold(occasion) | :lift(occasion) => @is_planned(occasion)
  }
}

pub fn Referee.note(edit self, report: Report) {
  match report {
    :add(tune) => @catalog.push(tune)
    :request(guest, tune) => @requests.push((guest, tune))
    :ban(tune) => {
      @banned.push(tune)
      @unbook(tune)
    }
    :skip => @is_skipped = true
    :floor(crowding) => @floor = crowding
    :speech(is_on) => @is_speech = is_on
    :plan(occasion, tunes, at, build_up) => {
      @free_skipped(tunes)
      @bookings.push(Booking { occasion, tunes, at, build_up })
    }
    :cue(occasion) => {
      @top_urgency += 1
      @rebook(occasion, at: @now, urgency: @top_urgency)
      @booking_for(occasion).is_held = false
    }
    :move(occasion, at) => @rebook(occasion, at, urgency: 0)
    :cancel(occasion) => @bookings.retain(booking => booking.occasion != occasion)
    :hold(occasion) => {
      edit booking = @booking_for(occasion)
      booking.is_held = true
      booking.urgency = 0
    }
    :lift(occasion) => {
      now = @now
      edit booking = @booking_for(occasion)
      if booking.is_held and booking.at < now { booking.at = now }
      booking.is_held = false
    }
  }
}

fn Referee.booking_for(self, occasion: Occasion) -> edit Booking {
  @bookings.first_where(booking => booking.occasion == occasion) else panic("not planned")
}

fn Referee.rebook(edit self, occasion: Occasion, at: Int, urgency: Int) {
  for edit booking in @bookings {
    if booking.occasion == occasion { booking = Booking { ..booking, at, urgency } }
  }
}

fn Referee.unbook(edit self, tune: Tune) {
  for edit booking in @bookings { booking.tunes.retain(other => other != tune) }
  @bookings.retain(booking => not booking.tunes.is_empty())
}

// Takes a skipped tune out of the booking that started it, if it's one of those that a plan wants.
fn Referee.free_skipped(edit self, wanted: [Tune]) {
  tune = tune_of(@playing else return)
  if @is_skipped and wanted.has(tune) and @booking_of(tune)?.started == tune { @unbook(tune) }
}

fn Referee.is_planned(self, occasion: Occasion) -> Bool {
  @bookings.any(booking => booking.occasion == occasion)
}

fn Referee.booking_of(self, tune: Tune) -> Booking? {
  @bookings.first_where(booking => booking.tunes.has(tune))
}

pub fn Referee.next_booking(self) -> Booking? {
  @bookings
    .filter(booking => not booking.is_held)
    .sorted_by(booking => (-booking.urgency, booking.at))
    .first()
}

pub fn Referee.due(self, booking: Booking) -> Int {
  (_, speech_end) = @speeches.last_where(((start, end)) => end - start >= 60) else return booking.at
  if booking.urgency > 0 { return booking.at }
  max(booking.at, min(speech_end + 4 * 60, speech_end + booking.build_up))
}

// When the preload starts, or the silence before it does.
pub fn Referee.next_change(self, preload: Track) -> Seconds {
  track = @playing else return preload.starts_at
  min(track.starts_at + track.song.length, preload.starts_at)
}

pub fn Referee.upcoming(self) -> Upcoming? {
  next = try @next_booking()
  var due = @due(next)
  if Tune.all.all(tune => not @is_free(tune) or @playing?.song.id == tune.name) {
    music_ends = @playing.map(track => Int(track.starts_at) + track.song.length) else @now
    due = max(min(due, music_ends), next.at)
  }

  Upcoming { name: next.occasion.name, due }
}

pub fn Referee.held(self) -> List<Held> {
  @bookings.sorted_by(booking => booking.at).filter(booking => booking.is_held).map(booking => {
    Held { name: booking.occasion.name, due: @due(booking), song: song_of(booking.tunes[0]) }
  })
}

fn Referee.is_ordinary(self, tune: Tune) -> Bool {
  @catalog.has(tune) and not @banned.has(tune) and @booking_of(tune) is none
}

fn Referee.is_free(self, tune: Tune) -> Bool {
  @is_ordinary(tune)
    and (@played.all(pair => pair.0 != tune) or @requests.any(pair => pair.1 == tune))
}

fn Referee.is_forbidden(self, track: Track, now: Seconds) -> Bool {
  if @banned.has(tune_of(track)) { return true }
  booking = @booking_of(tune_of(track)) else return false
  booking.is_held or now < booking.at or track.reason != :moment(booking.occasion.name)
}

// Whether a moment needs the floor, and won't wait for this tune to end.
fn Referee.must_yield(self, tune: Tune) -> Bool {
  next = @next_booking() else return false
  if next.urgency > 0 { return not next.tunes.has(tune) }
  @booking_of(tune) is none and @now >= @due(next) + 2 * 60
}

// Moves the clock on, and takes the track off if it has a reason to stop.
fn Referee.pass_time(edit self, now: Seconds) {
  before = replace(edit @now, now)
  if @was_speech {
    @speeches[@speeches.size - 1].1 = now
  } else if @is_speech {
    @speeches.push((now, now))
  }

  @was_speech = @is_speech
  is_skipped = replace(edit @is_skipped, false)
  @just_ended = none

  track = @playing else return
  tune = tune_of(track)
  heard = min(Int(now) - track.starts_at, Int(tune.length))
  if track.reason is :request(group) { @seconds[group] += heard - (before - track.starts_at) }

  is_newly_booked = @booking_of(tune) is some(booking) and booking.started != tune
  is_cut = @is_forbidden(track, now) or is_newly_booked
  if is_cut or is_skipped or heard == tune.length or @is_speech or @must_yield(tune) {
    @playing = none
    if not is_cut { @just_ended = tune }
    if is_skipped or heard == tune.length or (not is_cut and 2 * heard >= tune.length) {
      @played.push((tune, now))
      @requests.retain(pair => pair.1 != tune)
      if is_skipped { @skipped.push(tune) }
      if not is_newly_booked { @unbook(tune) }
    }
  }
}

pub fn Referee.judge(edit self, now: Seconds, decks: Decks) {
  @pass_time(now)
  if decks.preload is some(next) {
    expect not @is_forbidden(next, next.starts_at)
  } else {
    left = Tune.all.filter(tune => @is_free(tune) or @booking_of(tune)?.is_held == false)
    expect left.all(tune => decks.playing?.song.id == tune.name)
  }

  if @playing is not none or @is_speech {
    expect decks.playing == @playing
    return
  }

  @playing = decks.playing
  can_warm_up = Tune.all.any(tune => @is_free(tune))
  is_due =
    @next_booking().map(next => now >= if can_warm_up { @due(next) } else { next.at }) else false
  track = decks.playing else {
    expect @bookings.all(booking => booking.is_held or now < booking.at) and not can_warm_up
    return
  }

  expect track.starts_at == now and not @is_forbidden(track, now)
  expect (track.transition is :blend)
    == (@just_ended is some(last) and blends(last, tune_of(track)))
  if is_due and @next_booking() is some(next) {
    expect track.reason == :moment(next.occasion.name) and tune_of(track) == next.tunes[0]
    for edit booking in @bookings {
      if booking.occasion == next.occasion { booking.started = next.tunes[0] }
    }

    if next.urgency == 0 {
      @top_urgency += 1
      @rebook(next.occasion, next.at, urgency: @top_urgency)
    }
  } else {
    @judge_choice(track)
  }
}

// How many stretches of 8% lie between two tempos, in the same, half or double time.
fn stretches(a: Tune, b: Tune) -> Int {
  x = Int(a.tempo)
  y = Int(b.tempo)
  pairs = [(x, y), (2 * x, y), (x, 2 * y)]
  var count = 0
  while pairs.all(((p, q)) => 100 * max(p, q) > (100 + 8 * count) * min(p, q)) { count += 1 }
  count
}

fn blends(a: Tune, b: Tune) -> Bool { stretches(a, b) <= 1 }

fn Referee.follows(self, tune: Tune) -> Bool {
  last = @just_ended else return true
  @floor is :empty or blends(last, tune)
}

// During a build-up, the tune that it leads to and the energy that it has reached.
fn Referee.build_up(self) -> (Tune, Int)? {
  first =
    try @bookings.sorted_by(booking => booking.at).first_where(booking => @is_building(booking))
  time_left = @due(first) - @now

  // A second that straddles two thirds belongs to the later one.
  steps_left = [1, 2].count(thirds => 3 * (time_left - 1) >= thirds * first.build_up)
  (first.tunes[0], max(first.tunes[0].energy - steps_left, 1))
}

fn Referee.is_building(self, booking: Booking) -> Bool {
  if @due(booking) - @now > booking.build_up { return false }
  if not booking.is_held { return @now < @due(booking) }
  booking.build_up > 0 and @now - @due(booking) < 10 * 60
}

fn Referee.is_short_enough(self, tune: Tune) -> Bool {
  next = @next_booking() else return true
  Int(@now) + tune.length <= @due(next) + 2 * 60
}

fn Referee.is_ready(self, tune: Tune) -> Bool {
  if @build_up() is some((_, energy)) and tune.energy + 1 < energy { return false }
  @is_short_enough(tune) and @is_free(tune)
}

fn Referee.energy_gap(self, tune: Tune) -> Int {
  if @build_up() is some((_, energy)) { return (tune.energy - energy).abs() }
  match @floor {
    :empty => max(4 - tune.energy, 0)
    :dancing => 0
    :packed => max(tune.energy - 3, 0)
  }
}

// The first of the tunes that fit best.
fn Referee.best_fit(self, tunes: [Tune], aim: Tune?) -> Tune? {
  tunes
    .sorted_by(tune => {
      (@energy_gap(tune), not @follows(tune), aim.map(goal => stretches(tune, goal)) else 0)
    })
    .first()
}

// A group's free requests, by most guests and then oldest first.
fn Referee.waiting(self, group: Str) -> List<Tune> {
  asks = Set.of(@requests).keys().filter(((guest, tune)) => guest.group == group and @is_free(tune))
  tunes = asks.map(pair => pair.1)
  Set.of(tunes).keys().sorted_by(tune => -tunes.count(other => other == tune))
}

fn Referee.ready(self, group: Str) -> List<Tune> { @waiting(group).filter(tune => @is_ready(tune)) }

fn Referee.suitable(self, group: Str) -> List<Tune> {
  @ready(group).filter(tune => @passed_over.has(group) or @follows(tune))
}

// The group with the fewest seconds of those that offer any tunes, and the best of its offer.
fn Referee.turn(self, offer: fn(Str) -> List<Tune>, aim: Tune?) -> (Reason, Tune)? {
  groups = @seconds.keys().sorted_by(group => @seconds[group])
  group = try groups.first_where(group => not offer(group).is_empty())
  (:request(group), try @best_fit(offer(group), aim))
}

fn Referee.filler(self, is_allowed: fn(Tune) -> Bool, aim: Tune?) -> (Reason, Tune)? {
  tunes = @catalog.filter(tune => is_allowed(tune) and @requests.all(pair => pair.1 != tune))
  (:filler, try @best_fit(tunes, aim))
}

// What should start when no moment is due.
fn Referee.choice(self) -> (Reason, Tune)? {
  goal = @build_up().map(pair => pair.0)
  owed = @turn(group => @ready(group), goal)
  turn = @turn(group => @suitable(group), goal)
  if turn is some((reason, _)) and owed is some((owed_reason, _)) and reason == owed_reason {
    return turn
  }

  bridge = owed.map(pair => pair.1) else goal
  if @turn(group => @suitable(group), bridge) is some((reason, tune)) {
    return if @follows(tune) { (reason, tune) } else { owed }
  }

  @filler(tune => @is_ready(tune) and @follows(tune), bridge)
    else owed
    else @filler(tune => @is_ready(tune), goal)
    else @last_resort(goal)
}

// What should start when no tune is ready.
fn Referee.last_resort(self, goal: Tune?) -> (Reason, Tune)? {
  filler = @filler(tune => @is_free(tune), goal) else return @turn(group => @waiting(group), goal)
  @turn(group => @livelier(group, filler.1), goal) else filler
}

fn Referee.livelier(self, group: Str, than: Tune) -> List<Tune> {
  @waiting(group).filter(tune => @is_short_enough(tune) and tune.energy > than.energy)
}

fn Referee.judge_choice(edit self, track: Track) {
  expect @choice() == (track.reason, tune_of(track))

  winning_seconds = if track.reason is :request(name) { @seconds[name] } else { Int.max_value() }
  for group, seconds in @seconds {
    // These don't rely on `choice`. A turn is lost only to keep the tempo, and only once.
    if seconds < winning_seconds and not @ready(group).is_empty() {
      expect @follows(tune_of(track))
      expect not @ready(group).any(tune => @follows(tune))
      expect not @passed_over.has(group)
    }

    has_lost_to_tempo = @suitable(group).is_empty() and not @ready(group).is_empty()
    if seconds <= winning_seconds and has_lost_to_tempo { @passed_over.add(group) }
  }

  if track.reason is :request(name) { @passed_over.swap_remove(name) }
}
