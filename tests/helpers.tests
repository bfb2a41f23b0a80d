import /mixer { Mixer }
import /src/songs { Energy, Length, Seconds, Song, Tempo }

pub fn song(id: Str, tempo: Tempo = 120, length: Length = 200, energy: Energy = 3) -> Song {
  Song { id, tempo, length, energy }
}

pub fn mixer_with(catalog: [Song]) -> Mixer {
  var mixer = Mixer.new()
  for entry in catalog { mixer.add_song(entry) }
  mixer
}

// Ticks, and returns the id of the song that's then playing, or "silence".
pub fn heard(edit mixer: Mixer, now: Seconds) -> Text {
  mixer.tick(now).playing?.song.id else "silence"
}
