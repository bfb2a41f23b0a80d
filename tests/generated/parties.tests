// Runs generated parties past the referee.

import sim
import /mixer { Mixer, Plan }
import /src/party { Track }
import /src/songs { Seconds }
import ../helpers { mixer_with, seconds_played }
import ./drawing {
  draw_busy_skip, draw_encores, draw_end_of_hour, draw_hold, draw_report, draw_second_thoughts,
  draw_time,
}
import ./referee { Referee }
import ./reports { Report, Tune, song_of }

// Passes a report on, and returns whether it was accepted.
fn send(edit mixer: Mixer, report: Report, referee: Referee) -> Bool {
  {
    match report {
      :add(tune) => mixer.add_song(song_of(tune))
      :request(guest, tune) => mixer.request(guest.name, tune.name)
      :ban(tune) => expect mixer.ban(tune.name) == referee.catalog.has(tune)
      :skip => mixer.skip(referee.playing?.song.id else "")
      :floor(crowding) => mixer.report_floor(crowding)
      :speech(true) => mixer.start_speech()
      :speech(false) => mixer.end_speech()
      :plan(occasion, tunes, at, build_up) => {
        songs = tunes.map(tune => "{tune.name}")
        mixer.plan_moment(Plan { name: occasion.name, songs, at, build_up })
      }
      :cue(occasion) => mixer.cue_moment(occasion.name)
      :move(occasion, at) => mixer.move_moment(occasion.name, at)
      :cancel(occasion) => mixer.cancel_moment(occasion.name)
      :hold(occasion) => mixer.hold_moment(occasion.name)
      :lift(occasion) => mixer.lift_hold(occasion.name)
    }
  } catch _ {
    return false
  }

  true
}

// When the preload starts, or the silence before it does.
fn next_change(referee: Referee, preload: Track) -> Seconds {
  track = referee.playing else return preload.starts_at
  min(track.starts_at + track.song.length, preload.starts_at)
}

fn judge_parties(has_holds: Bool, is_long: Bool = false) {
  for _ in 0..if is_long { 4 } else { 10 } {
    // Half the parties begin without some of their songs.
    is_whole = Sim.below(2) == 0
    catalog = Tune.all.filter(_ => is_whole or Sim.below(2) == 0)

    // The second mixer also hears every request again after each report.
    var mixer = mixer_with(catalog.map(song_of)), nagged = copy mixer
    var referee = Referee { catalog }
    var preload: Track? = none
    for _ in 0..if is_long { 60 } else { 25 } {
      report_count = Sim.below(if referee.now == 0 { 12 } else { 3 })
      var reports = List.filled_by(report_count, _ => draw_report(referee.now))
      if referee.playing is some(track) and Sim.below(10) == 0 {
        reports.append(draw_second_thoughts(referee.now, track))
      }

      if referee.playing is some(track) and Sim.below(10) == 0 {
        reports.append(draw_busy_skip(referee.now, track))
      }

      if has_holds and Sim.below(4) == 0 { reports.append(draw_hold(referee.now, referee.playing)) }
      if is_long { reports.append(draw_encores(referee.played)) }

      for report in reports {
        is_accepted = send(edit mixer, report, referee)
        expect send(edit nagged, report, referee) == is_accepted
        expect is_accepted == referee.accepts(report)
        if is_accepted { referee.note(report) }
        expect mixer.next_moment() == referee.upcoming()
        expect mixer.held_moments() == referee.held()
        for (guest, tune) in referee.requests {
          _ = send(edit nagged, :request(guest, tune), referee)
        }
      }

      is_on_time = Sim.below(2) == 0 and not referee.is_speech
      now = if is_on_time and preload is some(next) {
        next_change(referee, next)
      } else if is_long and Sim.below(4) == 0 {
        draw_end_of_hour(referee)
      } else {
        draw_time(referee)
      }

      decks = mixer.tick(now)
      expect nagged.tick(now) == decks
      if reports.is_empty() and not referee.is_speech and preload is some(next) {
        if now < next.starts_at { expect decks.preload == next }
        if is_on_time and now == next.starts_at { expect decks.playing == next }
      }

      preload = decks.preload
      if preload is some(next) and mixer.next_moment() is some(upcoming) {
        expect next.reason != :moment(upcoming.name) or upcoming.due <= next.starts_at
      }

      referee.judge(now, decks)
      expect mixer.next_moment() == referee.upcoming()
      expect mixer.held_moments() == referee.held()
      expect seconds_played(mixer).map(seconds => Int(seconds)) == referee.seconds.values()
    }
  }
}

test "a generated party keeps every rule" (_seed: u32) { judge_parties(has_holds: false) }

test "a generated party with holds keeps every rule" (_seed: u32) { judge_parties(has_holds: true) }

test "a generated party of many hours keeps every rule" (_seed: u32) {
  judge_parties(has_holds: true, is_long: true)
}
