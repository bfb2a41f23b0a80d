// The state of the party, and what the passing of time does to it.

import ./songs { Seconds, Song }

// One playing of a song.
pub data Track { song: Song, starts_at: Seconds }

pub data Party {
  now: Seconds = 0,
  playing: Track? = none,
  is_skipped: Bool = false,
  played: Set<Text> = Set(),
  banned: Set<Text> = Set(),
}

// Whether the mixer is free to choose this song.
pub fn Party.is_available(self, id: Str) -> Bool { not @banned.has(id) and not @played.has(id) }

// Moves the clock on, and takes the track off if it's over.
pub fn Party.advance(edit self, now: Seconds) {
  @now = now
  track = @playing else return
  has_ended = now >= Int(track.starts_at) + track.song.length
  if not (has_ended or @is_skipped or @banned.has(track.song.id)) { return }

  @played.add(track.song.id)
  @playing = none
  @is_skipped = false
}
