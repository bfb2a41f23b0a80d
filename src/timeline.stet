// Moves the party on to a later time. A tick does that to the real party, and the forecast to a
// copy.

import ./choice { has_song_left, is_catalog_of, keeps_schedule, may_start }
import ./party { Party }
import ./songs { Seconds, Song }
import ./turns

// The party once its clock has moved on, and a track has started if one is needed.
pub fn at_time(take party: Party, catalog: Map<Text, Song>, now: Seconds) -> Party {
  proved require party.is_sound() and is_catalog_of(catalog, party) and now >= party.now
  claim result.is_sound() and is_catalog_of(catalog, result) and result.now == now

  // `Mixer.tick` says what the rest mean to a user. They spare its proof and the forecast's from
  // looking inside this function, which takes too long.

  // Bans and reservations.
  claim identical(result.banned, old party.banned)
  claim if result.playing is some(track) { (old party).allows(track, now) }
  claim if result.playing is some(track) and not (old party).plays_on(now) {
    track.starts_at == now and may_start(result, track.song, track.reason)
  }

  // Turns.
  claim if result.playing is some(track) and not (old party).plays_on(now) {
    turns.are_kept(result, old party, track)
  } else {
    turns.waives_tempo_as_before(result, old party)
  }

  claim every name, was in old party.groups {
    result.groups.get(name) is some(group)
      and group.seconds_played == was.seconds_played + (old party).seconds_heard(name, now)
      and group.has_wishes_of(was, besides: (old party).newly_played(now))
  }

  claim every name, group in result.groups {
    every id, wish in group.wishes { (old party.groups)[name].wishes.get(id)?.song == wish.song }
  }

  // Moments.
  claim if not old party.is_speech and not (old party).plays_on(now) {
    keeps_schedule(result, catalog, old party.schedule.under_way)
  }

  claim if result.playing is some(track) and not result.schedule.reservations.has(track.song.id) {
    every _, kept in result.schedule.reservations {
      kept.is_held or now < result.schedule.latest_due(kept) + 2 * 60
    }
  }

  // Stopping.
  claim if result.playing is some(track) { now < result.end_of(track) }
  claim result.records_time_since(old party)

  // Asking again.
  claim if result.playing is some(track) { not (old party).is_done_with(track.song.id) }
  claim every id: Text {
    if (old party).is_done_with(id) { result.is_done_with(id) }
  }

  // Silence.
  claim if result.playing is none and not old party.is_speech {
    not has_song_left(result, catalog)
      and every _, kept in result.schedule.reservations { kept.is_held or now < kept.at }
  }

  party.advance(now)
  prove every name: Text {
    turns.is_passed_over(party, name) == turns.is_passed_over(old party, name)
  }

  if party.playing is none and not party.is_speech { choice.start_next(edit party, catalog) }
  party
}
