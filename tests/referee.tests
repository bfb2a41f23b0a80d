// Runs generated parties past a referee. It keeps its own record of what was reported and heard,
// and judges each tick by the rules in NOTES.md and README.md, with none of the mixer's code.

import sim
import /mixer { Decks, Mixer, Plan, Upcoming }
import /src/party { Crowding, Track }
import /src/songs { Seconds }
import ./helpers { mixer_with, seconds_played, song }

// Few songs and moments, so that reports often concern the same one.
table Tune | tempo: u16 | length: u32 | energy: Int {
  pop      | 120        | 200         | 4
  rock     | 126        | 150         | 5
  disco    | 114        | 240         | 3
  ballad   | 62         | 180         | 1
  waltz    | 87         | 170         | 2
  swing    | 170        | 90          | 4
  medley   | 140        | 600         | 5
  jingle   | 100        | 1           | 3
  funk     | 108        | 120         | 4
  polka    | 130        | 121         | 3
  tango    | 66         | 200         | 2
  techno   | 135        | 300         | 5
  lullaby  | 94         | 60          | 1
  twist    | 120        | 200         | 4
}

table Guest | group: Str {
  bubbie    | "grandparents"
  zaidy     | "grandparents"
  mom       | "parents"
  ari       | "classmates"
  noa       | "classmates"
}

type Occasion = hora | cake | candles

type Report =
  | request(Guest, Tune)
  | ban(Tune)
  | skip
  | floor(Crowding)
  | speech(Bool)
  | plan(Occasion, List<Tune>, Seconds, Seconds)
  | cue(Occasion)
  | move(Occasion, Seconds)
  | cancel(Occasion)

// Random lists of reports seldom build a busy party, so these are weighted by hand.
fn draw_report(now: Seconds) -> Report {
  tune = Tune.all[Sim.below(Tune.all.size)]
  other_tune = Tune.all[Sim.below(Tune.all.size)]
  occasion = Occasion.all[Sim.below(Occasion.all.size)]
  build_up = Seconds(sim.one_of([0, 1, 60, 239, 241, 600, Sim.below(900)]))

  // Round times are often tied.
  time = max(Int(now) + Sim.below(900) - 100, 0)
  at = Seconds(sim.one_of([time, time / 300 * 300]))

  match Sim.below(34) {
    0 => :ban(tune)
    1 => :skip
    2 | 3 => :floor(Crowding.all[Sim.below(3)])
    4 => :speech(true)
    5..=7 => :speech(false)
    8 | 9 => :plan(occasion, [tune], at, build_up)
    10 | 11 => :plan(occasion, [tune, other_tune], at, build_up)
    12 | 13 => :cue(occasion)
    14 | 15 => :move(occasion, at)
    16 => :cancel(occasion)
    else => :request(Guest.all[Sim.below(Guest.all.size)], tune)
  }
}

// Passes a report on, and returns whether it was accepted.
fn send(edit mixer: Mixer, report: Report, playing: Track?) -> Bool {
  {
    match report {
      :request(guest, tune) => mixer.request(guest.name, tune.name)
      :ban(tune) => mixer.ban(tune.name)
      :skip => mixer.skip(playing?.song.id else "")
      :floor(crowding) => mixer.report_floor(crowding)
      :speech(true) => mixer.start_speech()
      :speech(false) => mixer.end_speech()
      :plan(occasion, tunes, at, build_up) => {
        songs = tunes.map(tune => "{tune.name}")
        mixer.plan_moment(Plan { name: occasion.name, songs, at, build_up })
      }
      :cue(occasion) => mixer.cue_moment(occasion.name)
      :move(occasion, at) => mixer.move_moment(occasion.name, at)
      :cancel(occasion) => mixer.cancel_moment(occasion.name)
    }
  } catch _ {
    return false
  }

  true
}

// A moment, with the tunes that it has yet to finish.
data Booking {
  occasion: Occasion,
  tunes: List<Tune>,
  at: Int,
  build_up: Int,
  // It's 0 until the moment is cued or begins, and each cue is more urgent than the last.
  urgency: Int = 0,
}

type Referee {
  now: Seconds = 0,
  playing: Track? = none,
  is_speech: Bool = false,
  // Whether the last tick came during a speech, and the tick that found the last speech over.
  was_speech: Bool = false,
  speech_end: Int? = none,
  is_skipped: Bool = false,
  banned: List<Tune> = [],
  played: List<Tune> = [],
  bookings: List<Booking> = [],
  top_urgency: Int = 0,
  requests: List<(Guest, Tune)> = [],
  seconds: Map<Text, Int> = Map.of_pairs([("grandparents", 0), ("parents", 0), ("classmates", 0)]),
  // The groups that were owed a turn, and have waited for it since.
  passed_over: Set<Text> = Set(),
}

fn Referee.accepts(self, report: Report) -> Bool {
  match report {
    :request(_, tune) => @is_free(tune)
    :skip => @playing is not none
    :ban(_) | :floor(_) | :speech(_) => true
    :plan(occasion, tunes, _, _) => not @is_planned(occasion)
      and Set.of(tunes).size == tunes.size
      and tunes.all(tune => not @banned.has(tune) and @booking_of(tune) is none)
    :cue(occasion) | :move(occasion, _) | :cancel(occasion) => @is_planned(occasion)
  }
}

fn Referee.note(edit self, report: Report) {
  match report {
    :request(guest, tune) => @requests.push((guest, tune))
    :ban(tune) => {
      @banned.push(tune)
      @unbook(tune)
    }
    :skip => @is_skipped = true
    :floor(_) => {}
    :speech(is_on) => @is_speech = is_on
    :plan(occasion, tunes, at, build_up) =>
      @bookings.push(Booking { occasion, tunes, at, build_up })
    :cue(occasion) => {
      @top_urgency += 1
      @rebook(occasion, at: @now, urgency: @top_urgency)
    }
    :move(occasion, at) => @rebook(occasion, at, urgency: 0)
    :cancel(occasion) => @bookings.retain(booking => booking.occasion != occasion)
  }
}

fn Referee.rebook(edit self, occasion: Occasion, at: Int, urgency: Int) {
  for edit booking in @bookings {
    if booking.occasion == occasion { booking = Booking { ..booking, at, urgency } }
  }
}

fn Referee.unbook(edit self, tune: Tune) {
  for edit booking in @bookings { booking.tunes.retain(other => other != tune) }
  @bookings.retain(booking => not booking.tunes.is_empty())
}

fn Referee.is_planned(self, occasion: Occasion) -> Bool {
  @bookings.any(booking => booking.occasion == occasion)
}

fn Referee.booking_of(self, tune: Tune) -> Booking? {
  @bookings.first_where(booking => booking.tunes.has(tune))
}

fn Referee.next_booking(self) -> Booking? {
  @bookings.sorted_by(booking => (-booking.urgency, booking.at)).first()
}

fn Referee.due(self, booking: Booking) -> Int {
  speech_end = @speech_end else return booking.at
  if booking.urgency > 0 { return booking.at }
  max(booking.at, min(speech_end + 4 * 60, speech_end + booking.build_up))
}

fn Referee.upcoming(self) -> Upcoming? {
  @next_booking().map(next => Upcoming { name: next.occasion.name, due: @due(next) })
}

fn tune_of(track: Track) -> Tune {
  Tune.from_name(track.song.id) else panic("not in the catalog")
}

fn Referee.is_free(self, tune: Tune) -> Bool {
  not @banned.has(tune) and not @played.has(tune) and @booking_of(tune) is none
}

fn Referee.waiting(self, group: Str) -> List<Tune> {
  @requests.filter(((guest, tune)) => guest.group == group and @is_free(tune)).map(pair => pair.1)
}

fn Referee.is_forbidden(self, track: Track, now: Seconds) -> Bool {
  if @banned.has(tune_of(track)) { return true }
  booking = @booking_of(tune_of(track)) else return false
  now < booking.at or track.reason != :moment(booking.occasion.name)
}

fn follows(last: Track?, tune: Tune) -> Bool {
  track = last else return true
  ratio = F64(tune.tempo) / F64(track.song.tempo)
  [0.5, 1.0, 2.0].any(time => 1.0 / 1.08 <= time * ratio <= 1.08)
}

// Whether a moment needs the floor, and won't wait for this tune to end.
fn Referee.must_yield(self, tune: Tune) -> Bool {
  next = @next_booking() else return false
  if next.urgency > 0 { return not next.tunes.has(tune) }
  @booking_of(tune) is none and @now >= @due(next) + 2 * 60
}

// Moves the clock on, and takes the track off if it has a reason to stop.
fn Referee.pass_time(edit self, now: Seconds) {
  before = replace(edit @now, now)
  if @is_speech or @was_speech { @speech_end = now }
  @was_speech = @is_speech
  is_skipped = replace(edit @is_skipped, false)

  track = @playing else return
  tune = tune_of(track)
  heard = min(Int(now) - track.starts_at, Int(tune.length))
  if track.reason is :request(group) { @seconds[group] += heard - (before - track.starts_at) }

  if @is_forbidden(track, now) {
    @playing = none
  } else if is_skipped or heard == tune.length or @is_speech or @must_yield(tune) {
    @playing = none
    if is_skipped or 2 * heard >= tune.length {
      @played.push(tune)
      @unbook(tune)
    }
  }
}

fn Referee.judge(edit self, now: Seconds, decks: Decks) {
  last = copy @playing
  @pass_time(now)
  if decks.preload is some(next) { expect not @is_forbidden(next, next.starts_at) }
  if @playing is not none or @is_speech {
    expect decks.playing == @playing
    return
  }

  @playing = decks.playing
  is_due = @next_booking().map(next => @due(next) <= now) else false
  track = decks.playing else {
    expect not is_due and not Tune.all.any(tune => @is_free(tune))
    return
  }

  expect track.starts_at == now and not @is_forbidden(track, now)
  if track.transition is :blend { expect last is not none and follows(last, tune_of(track)) }
  if is_due and @next_booking() is some(next) {
    expect track.reason == :moment(next.occasion.name) and tune_of(track) == next.tunes[0]
    if next.urgency == 0 {
      @top_urgency += 1
      @rebook(next.occasion, next.at, urgency: @top_urgency)
    }
  } else {
    @judge_choice(track, last)
  }
}

fn Referee.judge_choice(edit self, track: Track, last: Track?) {
  tune = tune_of(track)
  winning_seconds = match track.reason {
    :moment(_) => panic("a moment started before it was due")
    :request(group) => {
      expect @waiting(group).has(tune)
      @passed_over.swap_remove(group)
      @seconds[group]
    }
    :filler => {
      expect @is_free(tune) and @requests.all(pair => pair.1 != tune)
      Int.max_value()
    }
  }

  // A coming moment has its own say in what's suitable, which the examples cover.
  if not @bookings.is_empty() { return }
  for group, seconds in @seconds {
    if seconds >= winning_seconds or @waiting(group).is_empty() { continue }
    expect not @waiting(group).any(wanted => follows(last, wanted))
    expect not @passed_over.has(group)
    @passed_over.add(group)
  }
}

// A time for the next tick. It's often within a second of one at which some rule changes its
// answer.
fn Referee.draw_time(self) -> Seconds {
  var edges: List<Int> = [@now]
  if @playing is some(track) {
    edges.extend([2, 1].map(parts => Int(track.starts_at) + track.song.length / parts))
  }

  if @next_booking() is some(next) { edges.extend([@due(next), @due(next) + 2 * 60]) }
  time = sim.one_of([sim.one_of(edges) + Sim.below(3) - 1, Int(@now) + Sim.below(150)])
  Seconds(max(time, @now))
}

fn new_party() -> Mixer {
  mixer_with(Tune.all.map(tune => song(tune.name, tune.tempo, tune.length, tune.energy)))
}

test "a generated party keeps every rule" (_seed: u32) {
  for _ in 0..10 {
    // The second mixer also hears every request again after each report.
    var mixer = new_party(), nagged = new_party(), referee = Referee {}
    var preload: Track? = none
    for _ in 0..25 {
      report_count = Sim.below(if referee.now == 0 { 12 } else { 3 })
      for _ in 0..report_count {
        report = draw_report(referee.now)
        is_accepted = send(edit mixer, report, referee.playing)
        expect send(edit nagged, report, referee.playing) == is_accepted
        expect is_accepted == referee.accepts(report)
        if is_accepted { referee.note(report) }
        expect mixer.next_moment() == referee.upcoming()
        for (guest, tune) in referee.requests { _ = send(edit nagged, :request(guest, tune), none) }
      }

      is_on_time = Sim.below(2) == 0 and not referee.is_speech
      now = if is_on_time and preload is some(next) { next.starts_at } else { referee.draw_time() }

      decks = mixer.tick(now)
      expect nagged.tick(now) == decks
      if report_count == 0 and is_on_time and preload is not none {
        expect decks.playing == preload
      }

      preload = decks.preload

      referee.judge(now, decks)
      expect mixer.next_moment() == referee.upcoming()
      expect seconds_played(mixer).map(seconds => Int(seconds)) == referee.seconds.values()
    }
  }
}
