// The state of the party, and what the passing of time does to it.

import ./groups { Group }
import ./songs { Seconds, Song, Tempo }

// Why a song was chosen.
pub type Reason =
  // It's the turn of this group, which asked for it.
  | request(Text)
  // Nobody asked for it, and the mixer took it from the catalog.
  | filler

// How to bring a track in.
pub type Transition =
  // Mix it into the end of the last song, on the beat.
  | blend
  // Stop any other song first.
  | cut

// One playing of a song.
pub data Track { song: Song, reason: Reason, transition: Transition, starts_at: Seconds }

pub data Party {
  now: Seconds = 0,
  playing: Track? = none,
  is_skipped: Bool = false,
  // The tempo of the song that has just ended, if the next one may be mixed into it.
  last_tempo: Tempo? = none,
  played: Set<Text> = Set(),
  banned: Set<Text> = Set(),
  // By name, in the order that settles a tie.
  groups: Map<Text, Group> = Map(),
}

// Whether the mixer is free to choose this song.
pub fn Party.is_available(self, id: Str) -> Bool { not @banned.has(id) and not @played.has(id) }

pub fn Party.is_requested(self, id: Str) -> Bool { @groups.any((_, group) => group.wishes.has(id)) }

pub fn Party.group(self, name: Str) -> edit Group {
  @groups.get(name) else panic("only the names of groups are kept, and no group is removed")
}

// When a track will end, unless something stops it first.
pub fn Party.end_of(self, track: Track) -> Int { Int(track.starts_at) + track.song.length }

// Moves the clock on, and takes the track off if it's over.
pub fn Party.advance(edit self, now: Seconds) {
  before = @now
  @now = now
  @last_tempo = none
  track = @playing else return

  end = @end_of(track)
  if track.reason is :request(name) {
    @group(name).seconds_played += Seconds(min(Int(now), end) - min(Int(before), end))
  }

  is_banned = @banned.has(track.song.id)
  if now < end and not @is_skipped and not is_banned { return }

  // A blend would keep a banned song going under the next one.
  if not is_banned { @last_tempo = track.song.tempo }
  @played.add(track.song.id)
  @playing = none
  @is_skipped = false
}
