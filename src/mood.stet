// What the party calls for next, and how well a song meets that.

import ./party { Party }
import ./songs { Song, Tempo }
import ./tempo

pub data Mood {
  // The tempo that the dancers are following.
  beat: Tempo?,
  // The longest song that wouldn't hold up the next moment.
  max_length: Int?,
  // A tempo to move toward.
  aim: Tempo? = none,
}

pub fn Mood.of(party: Party) -> Mood {
  max_length = party.schedule.deadline().map(deadline => deadline - party.now)
  Mood { beat: party.last_tempo, max_length }
}

// Whether a song can play now without spoiling the next moment.
pub fn Mood.is_timely(self, song: Song) -> Bool {
  max_length = @max_length else return true
  song.length <= max_length
}

pub fn Mood.keeps_beat(self, song: Song) -> Bool {
  beat = @beat else return true
  tempo.blends(beat, song.tempo)
}

// How far a song is from what's called for, with the most important part first. Less is better.
pub fn Mood.misfit(self, song: Song) -> (Bool, Int) {
  tempo_gap = if @aim is some(aim) { tempo.distance(song.tempo, aim) } else { 0 }
  (not @keeps_beat(song), tempo_gap)
}
