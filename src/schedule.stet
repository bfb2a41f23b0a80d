// The special moments that are still to come, such as the hora.

import ./songs { Seconds, Song }

// How long a moment waits for an ordinary song to end, before that song is stopped.
const max_lateness = 120

// How much of its build-up a moment still gets when a speech has eaten into that.
const warm_up = 240

// A song that's kept for a moment.
pub data Reservation { song: Song, moment: Text, at: Seconds, build_up: Seconds }

// A moment is just its reservations, so it's over once the last of them is released.
pub data Schedule {
  // By song id, in the order that they were planned.
  reservations: Map<Text, Reservation> = Map(),
  // The moments that were cued or have begun, with the latest cue first. They go before any other.
  // A name stays here after its moment is over.
  under_way: List<Text> = [],
  // The last time that a speech held the floor.
  last_speech: Seconds? = none,
}

pub spec fn Schedule.is_sound(self) -> Bool {
  every id, reservation in @reservations { reservation.song.id == id }
}

// Whether the songs of every other moment are reserved as they were.
pub spec fn Schedule.changes_only(self, moment: Str, earlier: Schedule) -> Bool {
  every id, kept in earlier.reservations { kept.moment == moment or @reservations.get(id) == kept }
}

// Whether a moment has the songs that it had, and they're all kept until `at`.
pub spec fn Schedule.has_moved(self, moment: Str, at: Seconds, earlier: Schedule) -> Bool {
  every id, kept in earlier.reservations {
    @reservations.get(id) == if kept.moment == moment { Reservation { ..kept, at } } else { kept }
  }
}

pub fn Schedule.has_moment(self, name: Str) -> Bool {
  @reservations.any((_, reservation) => reservation.moment == name)
}

// The reserved song that plays next.
pub fn Schedule.next(self) -> Reservation? {
  @reservations.values().min_by(reservation => (@rank(reservation.moment), reservation.at))
}

fn Schedule.rank(self, moment: Text) -> Int { @under_way.find(moment) else @under_way.size }

// The earliest that a reserved song starts. A speech puts it off for long enough to warm the floor
// up again, but doesn't change the plan, so later moments keep their times.
pub fn Schedule.due(self, reservation: Reservation) -> Int {
  if @last_speech is some(speech) and not @under_way.has(reservation.moment) {
    return max(Int(reservation.at), Int(speech) + min(reservation.build_up, warm_up))
  }

  reservation.at
}

// The time by which an ordinary song has to end.
pub fn Schedule.deadline(self) -> Int? { @due(try @next()) + max_lateness }

pub fn Schedule.plan(edit self, moment: Str, songs: [Song], at: Seconds, build_up: Seconds) {
  proved require @is_sound()
  claim @is_sound()
  claim every song in songs {
    @reservations.get(song.id) is some(kept) and kept.moment == moment and kept.at == at
  }

  claim every id: Text {
    songs.any(song => song.id == id) or @reservations.get(id) == (old @reservations).get(id)
  }

  for song in songs {
    @reservations[song.id] = Reservation { song, moment, at, build_up }
  }

  // An earlier moment may have had the same name.
  @under_way.retain(name => name != moment)
}

pub fn Schedule.move(edit self, moment: Str, at: Seconds) {
  for _, edit reservation in @reservations {
    if reservation.moment == moment { reservation.at = at }
  }

  @under_way.retain(name => name != moment)
}

pub fn Schedule.cue(edit self, moment: Str, now: Seconds) {
  @move(moment, now)
  @under_way.insert(0, moment)
}

pub fn Schedule.cancel(edit self, moment: Str) {
  @reservations.retain((_, reservation) => reservation.moment != moment)
}

pub fn Schedule.release(edit self, song: Str) { @reservations.retain((id, _) => id != song) }
