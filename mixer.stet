// Chooses the music for a party. The DJ's program reports what happens, calls `tick`, and plays
// what that returns.

// A panic would cost the DJ the whole party's state.
must only panic explicitly

import ./src/choice
import ./src/party { Party, Track }
import ./src/problems { Problem }
import ./src/songs { Seconds, Song }

// What the DJ's program should be doing.
pub data Decks {
  // The track that should be heard now. If it's none, there should be no music.
  playing: Track?,
}

// One party, from its first song to its last.
pub type Mixer { catalog: Map<Text, Song>, party: Party }

export fn Mixer.new() -> Mixer { Mixer { catalog: Map(), party: Party {} } }

// Adds a song to the catalog, before or during the party.
export fn Mixer.add_song(edit self, song: Song) fails Problem {
  if @catalog.has(song.id) { fail :duplicate_song(song.id) }
  @catalog[song.id] = song
}

// Bans a song for the rest of the party. If it's playing, the next tick stops it.
export fn Mixer.ban(edit self, song: Str) fails Problem {
  // A misspelled id would otherwise seem to be banned, while the real song played.
  if not @catalog.has(song) { fail :unknown_song(song) }
  @party.banned.add(song)
}

// Has the next tick end the song that's playing. It's named so that a skip that arrives late can't
// end the song after it.
export fn Mixer.skip(edit self, song: Str) fails Problem {
  if not (@party.playing is some(track) and track.song.id == song) { fail :not_playing(song) }
  @party.is_skipped = true
}

// Moves the party's clock to `now`, and says what to play. Call it every second or so, and straight
// after each report. Music starts and stops only here.
export fn Mixer.tick(edit self, now: Seconds) -> Decks fails Problem {
  if now < @party.now { fail :clock_went_back }

  @party.advance(now)
  if @party.playing is none { @party.playing = choice.choose(@party, @catalog) }
  Decks { playing: @party.playing }
}
