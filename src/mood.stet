// What the party calls for next, and how well a song meets that.

import ./party { Party }
import ./songs { Energy, Song, Tempo }
import ./tempo
import ./turns

pub data Mood {
  // The tempo that the dancers are following.
  beat: Tempo?,
  // A tempo to move toward.
  aim: Tempo? = none,
  // The energies that are preferred.
  low: Energy,
  high: Energy,
  // A song with less energy would spoil the build-up to a moment.
  min_energy: Int = 1,
  // A longer song would hold up the next moment.
  max_length: Int?,
}

// Whether a mood lets through just the songs that the rules on turns do.
pub spec fn Mood.is_true_to(self, party: Party) -> Bool {
  every song: Song {
    @is_lively_enough(song) == turns.is_lively_enough(party, song)
      and @is_short_enough(song) == turns.is_short_enough(party, song)
      and @keeps_beat(song) == turns.follows_tempo(party, song)
  }
}

pub fn Mood.of(party: Party) -> Mood {
  claim result.is_true_to(party)

  max_length = party.schedule.deadline().map(deadline => deadline - party.now)
  mood = match party.crowding {
    // Nobody is following the beat, so anything lively may draw them in.
    :empty => Mood { beat: none, low: 4, high: 5, max_length }
    :dancing => Mood { beat: party.last_tempo, low: 1, high: 5, max_length }
    // Something calmer gives people room.
    :packed => Mood { beat: party.last_tempo, low: 1, high: 3, max_length }
  }

  goal = party.schedule.goal(party.now) else return mood
  time_left = party.schedule.due(goal) - party.now

  // The energy rises a step in each third of the build-up, and ends at the moment's own. It stays
  // there while a held moment is late.
  steps_left = if time_left > 0 { 3 * (time_left - 1) / goal.build_up } else { 0 }
  energy = max(goal.song.energy - steps_left, 1)
  Mood { ..mood, aim: goal.song.tempo, low: energy, high: energy, min_energy: energy - 1 }
}

pub fn Mood.is_lively_enough(self, song: Song) -> Bool { song.energy >= @min_energy }

pub fn Mood.is_short_enough(self, song: Song) -> Bool {
  max_length = @max_length else return true
  song.length <= max_length
}

pub fn Mood.keeps_beat(self, song: Song) -> Bool {
  beat = @beat else return true
  tempo.blends(beat, song.tempo)
}

// How far a song is from what's called for, with the most important part first. Less is better.
pub fn Mood.misfit(self, song: Song) -> (Int, Bool, Int) {
  energy_gap = max(max(@low - song.energy, song.energy - @high), 0)
  tempo_gap = if @aim is some(aim) { tempo.distance(song.tempo, aim) } else { 0 }
  (energy_gap, not @keeps_beat(song), tempo_gap)
}
