// Chooses the track to start.

import ./groups { Group, Wish }
import ./party { Party, Track }
import ./songs { Song }

pub fn choose(party: Party, catalog: Map<Text, Song>) -> Track? {
  request(party) else filler(party, catalog)
}

// The favorite song of the group that has had the least of the floor, among those that have one.
fn request(party: Party) -> Track? {
  var best: Track? = none, fewest_seconds = Int.max_value()
  for name, group in party.groups {
    if group.seconds_played < fewest_seconds and favorite(party, group) is some(song) {
      best = Track { song, reason: :request(name), starts_at: party.now }
      fewest_seconds = group.seconds_played
    }
  }

  best
}

// The song that most of a group's guests asked for. A tie goes to the one that has waited longest.
fn favorite(party: Party, group: Group) -> Song? {
  waiting = group.wishes.values().filter(wish => party.is_available(wish.song.id))
  waiting.min_by(wish => -wish.guests.size)?.song
}

fn filler(party: Party, catalog: Map<Text, Song>) -> Track? {
  for _, song in catalog {
    if party.is_available(song.id) { return Track { song, reason: :filler, starts_at: party.now } }
  }

  none
}
