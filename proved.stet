// Rules for users that no one call can claim, since each is about several calls or compares two
// schedules. Nothing runs this code, which is here to be proved.

import ./mixer { Mixer }
import ./src/forecast
import ./src/party { Party }
import ./src/schedule { Schedule, stays_next }
import ./src/songs { Seconds }
import ./src/timeline

// If nothing is reported but the end of any speech, the preload is what plays at its time.
pub fn plays_its_preload(take mixer: Mixer, now: Seconds) -> Bool {
  claim result

  decks = mixer.tick(now) catch _ { return true }
  preload = decks.preload else return true
  spec ticked = mixer.state()
  spec catalog = mixer.songs()
  prove forecast.next_track(ticked, catalog) == preload
  mixer.end_speech()

  // The mixer is now just what the forecast began from.
  prove identical(mixer.state(), Party { ..ticked, is_speech: false })

  // If a silence comes first, so does the tick that begins it.
  end = if decks.playing is some(track) {
    Int(track.starts_at) + track.song.length
  } else {
    Int(now)
  }

  if end < preload.starts_at {
    _ = mixer.tick(Seconds(end)) catch _ { return false }
  }

  prove mixer.state().now <= preload.starts_at
  prove timeline.at_time(mixer.state(), catalog, preload.starts_at).playing == preload
  later = mixer.tick(preload.starts_at) catch _ { return false }
  later.playing == preload
}

// The next moment never takes the DJ by surprise: once its song is the preload, it's reported as
// due by the time that song starts.
pub fn is_due_by_its_preload(take mixer: Mixer, now: Seconds) -> Bool {
  claim result

  decks = mixer.tick(now) catch _ { return true }
  preload = decks.preload else return true
  upcoming = mixer.next_moment() else return true
  preload.reason != :moment(upcoming.name) or upcoming.due <= preload.starts_at
}

// The DJ is never caught with the wrong song loaded: a cue starts the one that the list gave after
// the last tick.
pub fn starts_its_listed_song(take mixer: Mixer, now: Seconds, place: Int, later: Seconds) -> Bool {
  claim result

  _ = mixer.tick(now) catch _ { return true }
  held = mixer.held_moments().get(place) else return true
  mixer.end_speech()
  spec before = mixer.state()
  prove before.schedule.reservations.get(held.song.id) is some(kept)
    and kept.is_held
    and kept.moment == held.name
    and kept.song == held.song
    and before.schedule.opens(kept)
  prove if before.playing is some(track) {
    track.song.id != held.song.id
      and before.schedule.reservations.get(track.song.id)?.moment != held.name
  }

  mixer.cue_moment(held.name) catch _ { return false }
  spec cued = mixer.state()
  prove cued.schedule.next() is some(next) and next.song == held.song and next.moment == held.name
  prove cued.schedule.under_way.find(held.name) == 0
  prove not cued.plays_on(later)
  decks = mixer.tick(later) catch _ { return later < now }
  spec after = Schedule { ..mixer.state().schedule, under_way: cued.schedule.under_way }
  prove every id, kept in cued.schedule.reservations {
    kept.moment != held.name or after.reservations.get(id) == kept
  }

  prove after.keeps_order_of(cued.schedule)
  proof stays_next(cued.schedule, after, cued.schedule.reservations[held.song.id])
  decks.playing is some(track) and track.song == held.song and track.starts_at == later
}

// A moment with no build-up never takes another's out of force. Whatever is done to it, the music
// builds toward the same time, or toward none.
pub proof fn spares_build_ups(before: Schedule, after: Schedule, moment: Str, now: Seconds) {
  require every _, kept in before.reservations { kept.moment != moment or kept.build_up == 0 }
  require every _, kept in after.reservations { kept.moment != moment or kept.build_up == 0 }
  require after.changes_only(moment, before) and before.changes_only(moment, after)
  require after.under_way_besides(moment) == before.under_way_besides(moment)
  require after.last_speech == before.last_speech
  claim after.goal(now)?.at == before.goal(now)?.at
}
