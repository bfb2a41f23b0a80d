// Forecasts the next track and the next moment, supposing that nothing more is reported.

import ./choice { has_song_left, is_catalog_of, keeps_schedule }
import ./party { Party, Track }
import ./schedule { Reservation }
import ./songs { Seconds, Song }
import ./timeline { at_time }

// The track that will start next if nothing more is reported. It runs a copy of the party forward,
// so that the forecast can't disagree with the real choice.
pub fn next_track(party: Party, catalog: Map<Text, Song>) -> Track? {
  proved require party.is_sound() and is_catalog_of(catalog, party)
  proved require if party.playing is some(track) {
    not party.is_speech and not party.is_skip_pending and party.now < party.end_of(track)
  }

  // A long speech has been counted up to now, so ending it makes no moment due later.
  proved require if party.speech_start is some(start) and party.now - start >= 60 {
    party.schedule.last_speech == party.now
  }

  claim if result is some(track) { party.allows(track, track.starts_at) }
  claim if result is some(track) { not party.is_done_with(track.song.id) }
  claim if result is none { has_no_sequel(party, catalog) }

  // The next moment's song starts no sooner than it's expected to.
  claim if result is some(track) and party.schedule.next() is some(next) {
    track.reason != :moment(next.moment) or expected_due(party, catalog, next) <= track.starts_at
  }

  // It's what starts at the next change, or else what ends the silence that begins then.
  claim if result is some(next) {
    end = if party.playing is some(track) { track.starts_at + track.song.length } else { party.now }
    change = if party.playing is some(track) { party.end_of(track) } else { party.now }
    party.now <= change <= next.starts_at and {
      later = at_time(Party { ..party, is_speech: false }, catalog, Seconds(change))
      if end < next.starts_at {
        change == end and at_time(later, catalog, next.starts_at).playing == next
      } else {
        change == next.starts_at and later.playing == next
      }
    }
  }

  // During a speech, it's the track that would start if the speech ended now.
  change = if party.playing is some(track) {
    try Seconds.of(party.end_of(track))
  } else {
    party.now
  }

  later = at_time(Party { ..party, is_speech: false }, catalog, change)

  // The change uses up no song but the last one, so any other is still there to warm up with.
  prove not Party { ..party, is_speech: false }.plays_on(change)
  prove every id: Text {
    if party.playing?.song.id != id and party.is_requested(id) { later.is_requested(id) }
  }

  prove if has_other_song(party, catalog) { has_song_left(later, catalog) }
  prove keeps_schedule(later, catalog, party.schedule.under_way)

  // A track that starts at the change does so no later than the last one's own end.
  prove if later.playing is some(track) { track.starts_at == change }
  prove if party.playing is some(track) { change <= track.starts_at + track.song.length }
  if later.playing is not none { return later.playing }

  // Only a moment cuts a song short, so a silence begins at the song's own end.
  prove if party.playing is some(track) { change == track.starts_at + track.song.length }

  // What the silence leaves as it was. Saying so keeps the proof quick.
  prove identical(later.banned, party.banned)
  prove every id, kept in later.schedule.reservations {
    party.schedule.reservations.get(id) == kept
  }

  prove every id: Text {
    if later.is_spent(id) { party.is_spent(id) or party.playing?.song.id == id }
  }

  prove every id, _ in party.schedule.reservations {
    later.schedule.reservations.has(id) or party.playing?.song.id == id
  }

  // The songs have run out, so the silence lasts until the next moment.
  next = try later.schedule.next()
  resumed = at_time(later, catalog, next.at)

  // So the track starts at the moment's time, which is after the change.
  prove change < next.at
  prove if resumed.playing is some(track) { track.starts_at == next.at }
  resumed.playing
}

// When the next moment is due, given that its warm-up ends early if the songs run out.
pub fn expected_due(party: Party, catalog: Map<Text, Song>, next: Reservation) -> Int {
  due = party.schedule.due(next)
  change = if party.playing is some(track) { party.end_of(track) } else { Int(party.now) }
  soonest = max(Int(next.at), change)
  if soonest < due and not has_other_song(party, catalog) { soonest } else { due }
}

// Whether an ordinary song may start, besides the one that's playing.
fn has_other_song(party: Party, catalog: Map<Text, Song>) -> Bool {
  catalog.any((id, _) => {
    party.is_available(id)
      and party.playing?.song.id != id
      and (not party.played.has(id) or party.is_requested(id))
  })
}

// Whether nothing could follow the track that's playing, now or at any moment that's planned
// and isn't held.
pub spec fn has_no_sequel(party: Party, catalog: Map<Text, Song>) -> Bool {
  if party.playing is some(track) and track.starts_at + track.song.length > Seconds.max_value() {
    return true
  }

  every id, _ in catalog {
    party.playing?.song.id == id
      or party.banned.has(id)
      or if party.schedule.reservations.get(id) is some(kept) {
        kept.is_held
      } else {
        party.is_spent(id)
      }
  }
}
