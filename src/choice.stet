// Chooses the track to start.

import ./party { Party, Track }
import ./songs { Song }

pub fn choose(party: Party, catalog: Map<Text, Song>) -> Track? {
  for _, song in catalog {
    if party.is_available(song.id) { return Track { song, starts_at: party.now } }
  }

  none
}
