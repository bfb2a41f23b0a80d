// Runs generated parties past the referee.

import /mixer { Decks, Mixer, Plan }
import /src/party { Track }
import /src/songs { Seconds }
import ../helpers { mixer_with, seconds_played }
import ./drawing { draw_catalog, draw_reports, draw_time }
import ./referee { Referee }
import ./reports { Report, Tune, song_of }

test "a generated party keeps every rule" (_seed: u32) { judge_parties(has_holds: false) }

test "a generated party with holds keeps every rule" (_seed: u32) { judge_parties(has_holds: true) }

test "a generated party of many hours keeps every rule" (_seed: u32) {
  judge_parties(has_holds: true, is_long: true)
}

fn judge_parties(has_holds: Bool, is_long: Bool = false) {
  (party_count, tick_count) = if is_long { (4, 60) } else { (10, 25) }
  for _ in 0..party_count {
    var trial = Trial.new(draw_catalog())
    for _ in 0..tick_count {
      for report in draw_reports(trial.referee, has_holds, is_long) { trial.report(report) }
      trial.tick(draw_time(trial.referee, trial.preload, is_long))
    }
  }
}

// One party, as it's judged.
type Trial {
  mixer: Mixer,
  // This mixer also hears every request again after each report, and has to give the same answers.
  nagged: Mixer,
  referee: Referee,
  // The last tick's preload, and whether anything has been reported since.
  preload: Track? = none,
  has_news: Bool = false,
}

fn Trial.new(catalog: [Tune]) -> Trial {
  mixer = mixer_with(catalog.map(song_of))
  Trial { mixer, nagged: mixer, referee: Referee { catalog } }
}

fn Trial.report(edit self, report: Report) {
  is_accepted = send(edit @mixer, report, @referee)
  expect send(edit @nagged, report, @referee) == is_accepted
  expect is_accepted == @referee.accepts(report)
  if is_accepted { @referee.note(report) }
  @has_news = true
  @judge_moments()

  for (guest, tune) in @referee.requests { _ = send(edit @nagged, :request(guest, tune), @referee) }
}

fn Trial.tick(edit self, now: Seconds) {
  decks = @mixer.tick(now)
  expect @nagged.tick(now) == decks
  @judge_preload(now, decks)
  @preload = decks.preload
  @has_news = false

  @referee.judge(now, decks)
  @judge_moments()
  expect seconds_played(@mixer).map(seconds => Int(seconds)) == @referee.seconds.values()
}

fn Trial.judge_moments(self) {
  expect @mixer.next_moment() == @referee.upcoming()
  expect @mixer.held_moments() == @referee.held()
}

fn Trial.judge_preload(self, now: Seconds, decks: Decks) {
  // With no news, the last one stands until its time, and plays if no change of song was missed.
  if not @has_news and not @referee.is_speech and @preload is some(next) {
    if now < next.starts_at { expect decks.preload == next }
    if now == next.starts_at and now == @referee.next_change(next) { expect decks.playing == next }
  }

  // The next moment is reported as due by the time that its preload starts.
  if decks.preload is some(next) and @mixer.next_moment() is some(upcoming) {
    expect next.reason != :moment(upcoming.name) or upcoming.due <= next.starts_at
  }
}

// Passes a report on, and returns whether it was accepted.
fn send(edit mixer: Mixer, report: Report, referee: Referee) -> Bool {
  {
    match report {
      :add(tune) => mixer.add_song(song_of(tune))
      :request(guest, tune) => mixer.request(guest.name, tune.name)
      :ban(tune) => expect mixer.ban(tune.name) == referee.catalog.has(tune)
      :skip => mixer.skip(referee.playing?.song.id else "")
      :floor(crowding) => mixer.report_floor(crowding)
      :speech(true) => mixer.start_speech()
      :speech(false) => mixer.end_speech()
      :plan(occasion, tunes, at, build_up) => {
        songs = tunes.map(tune => "{tune.name}")
        mixer.plan_moment(Plan { name: occasion.name, songs, at, build_up })
      }
      :cue(occasion) => mixer.cue_moment(occasion.name)
      :move(occasion, at) => mixer.move_moment(occasion.name, at)
      :cancel(occasion) => mixer.cancel_moment(occasion.name)
      :hold(occasion) => mixer.hold_moment(occasion.name)
      :lift(occasion) => mixer.lift_hold(occasion.name)
    }
  } catch _ {
    return false
  }

  true
}
