// The groups of guests that share the floor, and what they've asked for.

import ./songs { Seconds, Song }

// A song that a group wants. Its guests are a set, so one who asks again adds nothing.
pub data Wish { song: Song, guests: Set<Text> = Set() }

pub data Group {
  seconds_played: Seconds = 0,
  // Whether it has lost a turn because none of its songs followed the tempo.
  was_passed_over: Bool = false,
  // The requests that are still waiting, by song id, in the order that they were first made.
  wishes: Map<Text, Wish> = Map(),
}

pub spec fn Group.is_sound(self) -> Bool {
  every id, wish in @wishes { wish.song.id == id }
}

pub fn Group.request(edit self, guest: Str, song: Song) {
  @wishes.get_or_insert(song.id, Wish { song }).guests.add(guest)
}

// Forgets the requests for a song that has played. The others keep their places.
pub fn Group.use_up(edit self, song: Str) {
  claim identical(self, Group { ..old self, wishes: (old @wishes).filter((id, _) => id != song) })

  if @wishes.has(song) { @wishes.retain((id, _) => id != song) }
}
