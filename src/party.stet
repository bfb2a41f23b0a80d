// The state of the party, and what the passing of time does to it.

import ./groups { Group }
import ./songs { Seconds, Song }

// Why a song was chosen.
pub type Reason =
  // It's the turn of this group, which asked for it.
  | request(Text)
  // Nobody asked for it, and the mixer took it from the catalog.
  | filler

// One playing of a song.
pub data Track { song: Song, reason: Reason, starts_at: Seconds }

pub data Party {
  now: Seconds = 0,
  playing: Track? = none,
  is_skipped: Bool = false,
  played: Set<Text> = Set(),
  banned: Set<Text> = Set(),
  // By name, in the order that settles a tie.
  groups: Map<Text, Group> = Map(),
}

// Whether the mixer is free to choose this song.
pub fn Party.is_available(self, id: Str) -> Bool { not @banned.has(id) and not @played.has(id) }

pub fn Party.group(self, name: Str) -> edit Group {
  @groups.get(name) else panic("only the names of groups are kept, and no group is removed")
}

// Moves the clock on, and takes the track off if it's over.
pub fn Party.advance(edit self, now: Seconds) {
  before = @now
  @now = now
  track = @playing else return

  end = Int(track.starts_at) + track.song.length
  if track.reason is :request(name) {
    @group(name).seconds_played += Seconds(min(Int(now), end) - min(Int(before), end))
  }

  if now < end and not @is_skipped and not @banned.has(track.song.id) { return }

  @played.add(track.song.id)
  @playing = none
  @is_skipped = false
}
