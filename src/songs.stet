// What the mixer knows about a song, and the units that it's measured in.

// A length, or a time that's counted from the start of the party.
pub type Seconds = u32

pub type Length = Seconds where it >= 1, "a song lasts at least a second"

// Beats per minute.
pub type Tempo = u16 where it >= 1, "a tempo is at least 1 beat per minute"

// From 1 for a slow dance to 5 for a hora.
pub type Energy = Int where 1 <= it <= 5

pub data Song {
  // Any text that tells the DJ's program which audio to play.
  id: Text,
  tempo: Tempo,
  // The seconds from its start to the point where the next song should come in.
  length: Length,
  energy: Energy,
}
