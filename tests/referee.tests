// Runs generated parties past a referee. It keeps its own record of what was reported and heard,
// and judges each tick by the rules in NOTES.md and README.md, with none of the mixer's code.

import sim
import /mixer { Decks, Mixer, Plan }
import /src/party { Crowding, Track }
import /src/songs { Seconds }
import ./helpers { mixer_with, seconds_played, song }

// Few songs and moments, so that reports often concern the same one.
table Tune | tempo: u16 | length: u32 | energy: Int {
  pop      | 120        | 200         | 4
  rock     | 126        | 150         | 5
  disco    | 114        | 240         | 3
  ballad   | 62         | 180         | 1
  waltz    | 87         | 170         | 2
  swing    | 170        | 90          | 4
  medley   | 140        | 600         | 5
  jingle   | 100        | 1           | 3
}

table Guest | group: Str {
  bubbie    | "grandparents"
  zaidy     | "grandparents"
  mom       | "parents"
  ari       | "classmates"
  noa       | "classmates"
}

type Occasion = hora | cake

type Report =
  | request(Guest, Tune)
  | ban(Tune)
  | skip
  | floor(Crowding)
  | speech(Bool)
  | plan(Occasion, List<Tune>, Seconds, Seconds)
  | cue(Occasion)
  | move(Occasion, Seconds)
  | cancel(Occasion)

// Random lists of reports seldom build a busy party, so these are weighted by hand.
fn draw_report(now: Seconds) -> Report {
  tune = Tune.all[Sim.below(Tune.all.size)]
  other_tune = Tune.all[Sim.below(Tune.all.size)]
  occasion = Occasion.all[Sim.below(2)]
  at = Seconds(max(Int(now) + Sim.below(900) - 100, 0))

  match Sim.below(30) {
    0 => :ban(tune)
    1 => :skip
    2 | 3 => :floor(Crowding.all[Sim.below(3)])
    4 => :speech(true)
    5..=7 => :speech(false)
    8 => :plan(occasion, [tune], at, Seconds(300 * Sim.below(3)))
    9 => :plan(occasion, [tune, other_tune], at, 0)
    10 => :cue(occasion)
    11 => :move(occasion, at)
    12 => :cancel(occasion)
    else => :request(Guest.all[Sim.below(Guest.all.size)], tune)
  }
}

// Passes a report on, and returns whether it was accepted.
fn send(edit mixer: Mixer, report: Report, playing: Track?) -> Bool {
  {
    match report {
      :request(guest, tune) => mixer.request(guest.name, tune.name)
      :ban(tune) => mixer.ban(tune.name)
      :skip => mixer.skip(playing?.song.id else "")
      :floor(crowding) => mixer.report_floor(crowding)
      :speech(true) => mixer.start_speech()
      :speech(false) => mixer.end_speech()
      :plan(occasion, tunes, at, build_up) => {
        songs = tunes.map(tune => "{tune.name}")
        mixer.plan_moment(Plan { name: occasion.name, songs, at, build_up })
      }
      :cue(occasion) => mixer.cue_moment(occasion.name)
      :move(occasion, at) => mixer.move_moment(occasion.name, at)
      :cancel(occasion) => mixer.cancel_moment(occasion.name)
    }
  } catch _ {
    return false
  }

  true
}

data Booking { tune: Tune, occasion: Occasion, at: Seconds }

type Referee {
  now: Seconds = 0,
  playing: Track? = none,
  is_speech: Bool = false,
  is_skipped: Bool = false,
  banned: List<Tune> = [],
  played: List<Tune> = [],
  bookings: List<Booking> = [],
  requests: List<(Guest, Tune)> = [],
  seconds: Map<Text, Int> = Map.of_pairs([("grandparents", 0), ("parents", 0), ("classmates", 0)]),
  // The groups that were owed a turn, and have waited for it since.
  passed_over: Set<Text> = Set(),
}

fn Referee.note(edit self, report: Report) {
  match report {
    :request(guest, tune) => @requests.push((guest, tune))
    :ban(tune) => {
      @banned.push(tune)
      @bookings.retain(booking => booking.tune != tune)
    }
    :skip => @is_skipped = true
    :floor(_) => {}
    :speech(is_on) => @is_speech = is_on
    :plan(occasion, tunes, at, _) =>
      @bookings.append(tunes.map(tune => Booking { tune, occasion, at }))
    :cue(occasion) => @note(:move(occasion, @now))
    :move(occasion, at) => for edit booking in @bookings {
      if booking.occasion == occasion { booking.at = at }
    }
    :cancel(occasion) => @bookings.retain(booking => booking.occasion != occasion)
  }
}

fn tune_of(track: Track) -> Tune {
  Tune.from_name(track.song.id) else panic("not in the catalog")
}

fn Referee.is_free(self, tune: Tune) -> Bool {
  not @banned.has(tune) and not @played.has(tune) and @bookings.all(booking => booking.tune != tune)
}

fn Referee.waiting(self, group: Str) -> List<Tune> {
  @requests.filter(((guest, tune)) => guest.group == group and @is_free(tune)).map(pair => pair.1)
}

fn Referee.is_too_early(self, track: Track, now: Seconds) -> Bool {
  @bookings.any(booking => {
    booking.tune == tune_of(track)
      and (now < booking.at or track.reason != :moment(booking.occasion.name))
  })
}

fn follows(last: Track?, tune: Tune) -> Bool {
  track = last else return true
  ratio = F64(tune.tempo) / F64(track.song.tempo)
  [0.5, 1.0, 2.0].any(time => 1.0 / 1.08 <= time * ratio <= 1.08)
}

fn Referee.judge(edit self, now: Seconds, decks: Decks) {
  last = copy @playing
  if last is some(track) {
    heard = min(Int(now) - track.starts_at, Int(track.song.length))
    if track.reason is :request(group) { @seconds[group] += heard - (@now - track.starts_at) }

    is_used_up = @is_skipped or 2 * heard >= track.song.length
    if decks.playing != track and is_used_up and not @is_too_early(track, now) {
      @played.push(tune_of(track))
      @bookings.retain(booking => booking.tune != tune_of(track))
    }
  }

  (@now, @playing, @is_skipped) = (now, decks.playing, false)
  if decks.preload is some(next) {
    expect not @banned.has(tune_of(next)) and not @is_too_early(next, next.starts_at)
  }

  track = decks.playing else {
    expect @is_speech or not Tune.all.any(tune => @is_free(tune))
    return
  }

  expect not @is_speech and not @banned.has(tune_of(track)) and not @is_too_early(track, now)
  if track != last { @judge_choice(track, last) }
}

fn Referee.judge_choice(edit self, track: Track, last: Track?) {
  tune = tune_of(track)
  if track.transition is :blend { expect last is not none and follows(last, tune) }

  winning_seconds = match track.reason {
    :moment(_) => {
      expect @bookings.any(booking => booking.tune == tune)
      return
    }
    :request(group) => {
      expect @waiting(group).has(tune)
      @passed_over.swap_remove(group)
      @seconds[group]
    }
    :filler => {
      expect @is_free(tune) and @requests.all(pair => pair.1 != tune)
      Int.max_value()
    }
  }

  // A coming moment has its own say in what's suitable, which the examples cover.
  if not @bookings.is_empty() { return }
  for group, seconds in @seconds {
    if seconds >= winning_seconds or @waiting(group).is_empty() { continue }
    expect not @waiting(group).any(wanted => follows(last, wanted))
    expect not @passed_over.has(group)
    @passed_over.add(group)
  }
}

fn new_party() -> Mixer {
  mixer_with(Tune.all.map(tune => song(tune.name, tune.tempo, tune.length, tune.energy)))
}

test "a generated party keeps every rule" (_seed: u32) {
  for _ in 0..10 {
    // The second mixer also hears every request again after each report.
    var mixer = new_party(), nagged = new_party(), referee = Referee {}
    var preload: Track? = none
    for _ in 0..25 {
      report_count = Sim.below(if referee.now == 0 { 12 } else { 3 })
      for _ in 0..report_count {
        report = draw_report(referee.now)
        is_accepted = send(edit mixer, report, referee.playing)
        expect send(edit nagged, report, referee.playing) == is_accepted
        if is_accepted { referee.note(report) }
        for (guest, tune) in referee.requests { _ = send(edit nagged, :request(guest, tune), none) }
      }

      is_on_time = Sim.below(2) == 0 and not referee.is_speech
      now = if is_on_time and preload is some(next) {
        next.starts_at
      } else {
        referee.now + Seconds(Sim.below(150))
      }

      decks = mixer.tick(now)
      expect nagged.tick(now) == decks
      if report_count == 0 and is_on_time and preload is not none {
        expect decks.playing == preload
      }

      preload = decks.preload

      referee.judge(now, decks)
      expect seconds_played(mixer).map(seconds => Int(seconds)) == referee.seconds.values()
    }
  }
}
