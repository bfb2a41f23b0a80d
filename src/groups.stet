// The groups of guests that share the floor, and what they've asked for.

import ./songs { Seconds, Song }

// A song that a group wants. Its guests are a set, so one who asks again adds nothing.
pub data Wish { song: Song, guests: Set<Text> = Set() }

pub data Group {
  seconds_played: Seconds = 0,
  // Whether it has lost a turn because none of its songs followed the tempo.
  was_passed_over: Bool = false,
  // The requests that are still waiting, by song id, in the order that they were first made.
  wishes: Map<Text, Wish> = Map(),
}

pub spec fn Group.is_sound(self) -> Bool {
  every id, wish in @wishes { wish.song.id == id }
}

// Whether a group's requests are what they were, in the same order, but for those for one song.
pub spec fn Group.has_wishes_of(self, earlier: Group, besides: Text?) -> Bool {
  song = besides else return identical(@wishes, earlier.wishes)
  @wishes.keys() == earlier.wishes.keys().filter(id => id != song) and every id: Text {
    if id == song {
      not @wishes.has(id)
    } else {
      identical(@wishes.get(id), earlier.wishes.get(id))
    }
  }
}

pub fn Group.request(edit self, guest: Str, song: Song) {
  @wishes.get_or_insert(song.id, Wish { song }).guests.add(guest)
}

// Forgets every group's requests for a song that has played. The others keep their places.
pub fn forget_requests(edit groups: Map<Text, Group>, song: Str) {
  claim groups.keys() == (old groups).keys()
  claim every name, was in old groups {
    groups.get(name) is some(group)
      and group.has_wishes_of(was, besides: song)
      and group.seconds_played == was.seconds_played
      and group.was_passed_over == was.was_passed_over
  }

  claim every name, group in groups {
    (old groups).has(name) and every id, wish in group.wishes {
      id != song and identical((old groups)[name].wishes.get(id), wish)
    }
  }

  for _, edit group in groups { group.forget(song) }
}

fn Group.forget(edit self, song: Str) {
  claim @has_wishes_of(old self, besides: song)

  if @wishes.has(song) { @wishes.retain((id, _) => id != song) }
}
