// The special moments that are still to come, such as the hora.

part schedule_lemmas

import ./songs { Seconds, Song }

// How long a moment waits for an ordinary song to end, before that song is stopped.
const max_lateness = 120

// How much of its build-up a moment still gets when a speech has eaten into that.
const warm_up = 240

// How long after a held moment is due its build-up stays at the last step.
const max_suspense = 600

// A song that's kept for a moment.
pub data Reservation {
  song: Song,
  moment: Text,
  at: Seconds,
  build_up: Seconds,
  // Whether the moment waits for the family, however late it gets.
  is_held: Bool = false,
}

// A moment is just its reservations, so it's over once the last of them is released.
pub data Schedule {
  // By song id, in the order that they were planned.
  reservations: Map<Text, Reservation> = Map(),
  // The moments that were cued or have begun, with the latest cue first. They go before any other.
  // A name stays here after its moment is over.
  under_way: List<Text> = [],
  // The last time that a speech of a minute or more held the floor.
  last_speech: Seconds? = none,
}

// Reserves a new moment's songs, after all that are reserved already.
pub fn Schedule.plan(edit self, moment: Str, songs: [Song], at: Seconds, build_up: Seconds) {
  proved require @is_sound() and not @has_moment(moment)
  proved require every index, song in songs {
    not @reservations.has(song.id) and every other in songs[..index] { other.id != song.id }
  }

  claim @reservations.keys() == (old @reservations).keys() + songs.map(song => song.id)
  claim @is_sound() and @last_speech == old @last_speech
  claim @under_way == (old self).under_way_besides(moment)
  claim every song in songs {
    @reservations.get(song.id) is some(kept)
      and songs.has(kept.song)
      and kept.moment == moment
      and kept.at == at
      and kept.build_up == build_up
      and not kept.is_held
  }

  claim every id: Text {
    songs.any(song => song.id == id) or @reservations.get(id) == (old @reservations).get(id)
  }

  for index, song in songs {
    invariant @reservations.keys()
      == (old @reservations).keys() + songs[..index].map(done => done.id)
    invariant @is_sound() and every _, kept in @reservations {
      kept.moment != moment or (kept.at == at and kept.build_up == build_up and not kept.is_held)
    }

    @reservations[song.id] = Reservation { song, moment, at, build_up }
  }

  // An earlier moment may have had the same name.
  @drop_from_under_way(moment)
}

// Gives a moment another time. It keeps any hold.
pub fn Schedule.move(edit self, moment: Str, at: Seconds) {
  @edit_songs_of(moment, kept => kept.at = at)
  @drop_from_under_way(moment)
}

// Makes a moment due now, and puts it before any other.
pub fn Schedule.cue(edit self, moment: Str, now: Seconds) {
  @edit_songs_of(moment, kept => {
    kept.at = now
    kept.is_held = false
  })

  @drop_from_under_way(moment)
  @under_way.insert(0, moment)
}

// Keeps a moment from starting. It keeps its time.
pub fn Schedule.hold(edit self, moment: Str) {
  @edit_songs_of(moment, kept => kept.is_held = true)
  @drop_from_under_way(moment)
}

// Ends a moment's hold, if it has one. Its wait for a song to end is counted from `now` at the
// earliest.
pub fn Schedule.lift(edit self, moment: Str, now: Seconds) {
  @edit_songs_of(moment, kept => {
    if kept.is_held { kept.at = max(kept.at, now) }
    kept.is_held = false
  })
}

// Releases all of a moment's songs.
pub fn Schedule.cancel(edit self, moment: Str) {
  @reservations.retain((_, reservation) => reservation.moment != moment)
}

// Takes one song out of its moment, if it has one.
pub fn Schedule.release(edit self, song: Str) {
  claim @reservations.keys() == (old @reservations).keys().filter(id => id != song)
  claim every id: Text {
    @reservations.get(id) == if id == song { none } else { (old @reservations).get(id) }
  }

  // Any other song that was next is still next.
  claim if (old self).is_sound() and (old self).next() is some(next) and next.song.id != song {
    @next() == next
  } by {
    if (old self).next() is some(next) { stays_next(old self, self, next) }
  }

  @reservations.retain((id, _) => id != song)
}

// Makes the same change to each of a moment's reservations.
fn Schedule.edit_songs_of(edit self, moment: Str, change: fn(edit Reservation)) {
  for _, edit kept in @reservations {
    if kept.moment == moment { change(edit kept) }
  }
}

// Has a moment count as neither cued nor begun.
fn Schedule.drop_from_under_way(edit self, moment: Str) {
  @under_way.retain(name => name != moment)
}

pub fn Schedule.has_moment(self, name: Str) -> Bool {
  @reservations.any((_, reservation) => reservation.moment == name)
}

// The reserved song that plays next, of those that aren't held.
pub fn Schedule.next(self) -> Reservation? {
  claim (result is none) == every _, kept in @reservations { kept.is_held }
  claim if result is some(next) { not next.is_held }

  // Nothing outranks it, and it outranks all that were planned before it.
  claim if result is some(next) {
    all = @reservations.values()
    (every other in all { not @outranks(other, next) }) and any at, kept in all {
      kept == next and every other in all[..at] { @outranks(next, other) }
    }
  }

  first = try @reservations.values().min_by(kept => (kept.is_held, @rank(kept.moment), kept.at))
  if first.is_held { none } else { first }
}

// A moment's place among those that are under way. Any other comes after them all.
fn Schedule.rank(self, moment: Text) -> Int { @under_way.find(moment) else @under_way.size }

// The first song of each held moment, by time and then in the order that they were planned.
pub fn Schedule.held(self) -> List<Reservation> {
  proved require @is_sound()
  claim every opener in result { opener.is_held and @opens(opener) }
  claim every _, kept in @reservations {
    if kept.is_held {
      any opener in result { opener.moment == kept.moment }
    }
  }

  var openers = Map<Text, Reservation>()
  all = @reservations.values()
  for at, kept in all {
    invariant every name, opener in openers {
      opener.moment == name and opener.is_held and @opens(opener)
    }

    invariant every done in all[..at] { not done.is_held or openers.has(done.moment) }

    if kept.is_held and not openers.has(kept.moment) { openers[kept.moment] = kept }
  }

  openers.values().sorted_by(kept => kept.at)
}

// When a reserved song is due. A long speech puts it off for long enough to warm the floor
// up again, but doesn't change the plan, so later moments keep their times.
pub fn Schedule.due(self, reservation: Reservation) -> Int {
  claim if @last_speech is some(speech) and not @under_way.has(reservation.moment) {
    warm_at = if reservation.build_up < 4 * 60 {
      speech + reservation.build_up
    } else {
      speech + 4 * 60
    }

    result == if warm_at > reservation.at { warm_at } else { reservation.at }
  } else {
    result == reservation.at
  }

  if @last_speech is some(speech) and not @under_way.has(reservation.moment) {
    return max(Int(reservation.at), Int(speech) + min(reservation.build_up, warm_up))
  }

  reservation.at
}

// The song that the music is building toward, if any.
pub fn Schedule.goal(self, now: Seconds) -> Reservation? {
  claim (result is none) == every _, kept in @reservations { not @is_building(kept, now) }

  // Of the build-ups in force, it has the earliest time, and was planned first in a tie.
  claim if result is some(goal) {
    all = @reservations.values()
    @is_building(goal, now)
      and (every other in all { other.at >= goal.at or not @is_building(other, now) })
      and any at, kept in all {
        kept == goal
          and every other in all[..at] { other.at > goal.at or not @is_building(other, now) }
      }
  }

  var goal: Reservation? = none
  for _, kept in @reservations {
    if goal is some(rival) and rival.at <= kept.at { continue }
    if kept.build_up == 0 { continue }
    time_left = @due(kept) - now
    suspense = if kept.is_held { max_suspense } else { 0 }
    if -suspense < time_left <= kept.build_up { goal = kept }
  }

  goal
}

// The time by which an ordinary song has to end.
pub fn Schedule.deadline(self) -> Int? { @due(try @next()) + max_lateness }

// The rest of this file defines the terms that claims use. They restate the rules in order to check
// the code above, so don't merge them with it.

// Whether each moment's songs agree on its time, build-up and hold, and no held one is under way.
pub spec fn Schedule.is_sound(self) -> Bool {
  every id, kept in @reservations {
    kept.song.id == id
      and not (kept.is_held and @under_way.has(kept.moment))
      and every _, other in @reservations {
        if other.moment == kept.moment {
          other.at == kept.at and other.build_up == kept.build_up and other.is_held == kept.is_held
        }
      }
  }
}

// Whether one reserved song has a better right to the floor than another. Moments that are under
// way go first, the latest cue first, and the rest go by their times. A held one has no right to
// it.
spec fn Schedule.outranks(self, one: Reservation, other: Reservation) -> Bool {
  if one.is_held or other.is_held { return not one.is_held }
  place = @under_way.find(one.moment)
  other_place = @under_way.find(other.moment)
  if place == other_place { return one.at < other.at }
  place is some(at) and if other_place is some(other_at) { at < other_at }
}

// A time by which a reserved song is due, whatever the build-ups and cues have been. It still waits
// for the songs that outrank it.
pub spec fn Schedule.latest_due(self, kept: Reservation) -> Int {
  if @last_speech is some(speech) { max(kept.at, speech + 4 * 60) } else { kept.at }
}

// Whether the build-up to a reserved song is in force. It ends when that's due, or 10 minutes later
// if it's held.
spec fn Schedule.is_building(self, kept: Reservation, time: Int) -> Bool {
  due = @due(kept)
  kept.build_up > 0
    and time >= due - kept.build_up
    and if kept.is_held { time < due + 10 * 60 } else { time < due }
}

// The other moments that are under way, in their order.
pub spec fn Schedule.under_way_besides(self, moment: Str) -> [Text] {
  @under_way.filter(name => name != moment)
}

// Whether the songs of every other moment are reserved as they were.
pub spec fn Schedule.changes_only(self, moment: Str, earlier: Schedule) -> Bool {
  every id, kept in earlier.reservations { kept.moment == moment or @reservations.get(id) == kept }
}

// Whether the songs that are still reserved are in the order that they were.
pub spec fn Schedule.keeps_order_of(self, earlier: Schedule) -> Bool {
  @reservations.keys() == earlier.reservations.keys().filter(id => @reservations.has(id))
}

// Whether a moment has the songs that it had, and they're all kept until `at`.
pub spec fn Schedule.has_moved(self, moment: Str, at: Seconds, earlier: Schedule) -> Bool {
  every id, kept in earlier.reservations {
    @reservations.get(id) == if kept.moment == moment { Reservation { ..kept, at } } else { kept }
  }
}

// Whether a reserved song is the first that's left of its moment.
pub spec fn Schedule.opens(self, kept: Reservation) -> Bool {
  @reservations.values().first_where(other => other.moment == kept.moment) == kept
}

pub spec fn Schedule.is_holding(self, moment: Str) -> Bool {
  any _, kept in @reservations { kept.moment == moment and kept.is_held }
}
