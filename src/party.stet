// The state of the party, and what the passing of time does to it.

import ./groups { Group }
import ./schedule { Schedule }
import ./songs { Seconds, Song, Tempo }

// A speech that lasts this long earns a warm-up. After a shorter one, the guests are still on the
// floor.
const long_speech = 60

// How long a song that has played rests before a guest can ask for it again.
const rest = 3600

// Why a song was chosen.
pub type Reason =
  // It's the turn of this group, which asked for it.
  | request(Text)
  // It's reserved for this moment.
  | moment(Text)
  // Nobody asked for it, and the mixer took it from the catalog.
  | filler

// How to bring a track in.
pub type Transition =
  // Mix it into the end of the last song, on the beat.
  | blend
  // Stop any other song first.
  | cut

// How full the dance floor is.
pub type Crowding = empty | dancing | packed

// One playing of a song.
pub data Track { song: Song, reason: Reason, transition: Transition, starts_at: Seconds }

pub data Party {
  now: Seconds = 0,
  playing: Track? = none,
  // Whether the next tick has to stop the song that's playing for a skip.
  is_skip_pending: Bool = false,
  // Whether a plan has reserved the song that's playing since the last tick.
  is_newly_reserved: Bool = false,
  // The tempo of the song that has just ended, if the next one may be mixed into it.
  last_tempo: Tempo? = none,
  // Whether a speech is going on, by the latest report.
  is_speech: Bool = false,
  // If one was going on at the last tick, the time of the first tick that found it.
  speech_start: Seconds? = none,
  crowding: Crowding = :dancing,
  // For each song that has played, the time of the tick that last found it over.
  played: Map<Text, Seconds> = Map(),
  // The songs that the DJ has ever skipped, even since the last tick. No request brings one back.
  ever_skipped: Set<Text> = Set(),
  banned: Set<Text> = Set(),
  // By name, in the order that settles a tie.
  groups: Map<Text, Group> = Map(),
  schedule: Schedule = Schedule {},
}

// Whether the family leaves the mixer free to choose this song.
pub fn Party.is_available(self, id: Str) -> Bool {
  not @banned.has(id) and not @schedule.reservations.has(id)
}

// Whether a song has played too recently to be asked for.
pub fn Party.is_resting(self, id: Str) -> Bool {
  stopped = @played.get(id) else return false
  Int(@now) - stopped < rest
}

pub fn Party.is_requested(self, id: Str) -> Bool { @groups.any((_, group) => group.wishes.has(id)) }

// The song that a new plan would take from another moment. A song that's skipped leaves the
// moment that it was playing for at the next tick, but a plan that names it needn't wait for that.
pub fn Party.song_freed_by(self, planned: [Text]) -> Text? {
  id = try @playing?.song.id
  if @is_skip_pending and not @is_newly_reserved and planned.has(id) { id } else { none }
}

// Releases any song that a new plan would take, so that none of the plan's songs is reserved.
pub fn Party.free_skipped(edit self, planned: [Text]) {
  proved require @is_sound()
  proved require every id in planned {
    not @schedule.reservations.has(id) or @song_freed_by(planned) == id
  }

  claim @is_sound()
  claim every id: Text {
    @schedule.reservations.get(id)
      == if planned.has(id) { none } else { (old @schedule.reservations).get(id) }
  }

  spec ids = (old @schedule.reservations).keys()
  claim @schedule.reservations.keys() == ids.filter(id => not planned.has(id)) by {
    if (old self).song_freed_by(planned) is some(song) {
      filter_same(ids, id => not planned.has(id), id => id != song)
    }
  }

  if @song_freed_by(planned) is some(id) { @schedule.release(id) }
}

fn Track.natural_end(self) -> Int { Int(@starts_at) + @song.length }

// The moment that a track is part of now. Its reason still names one that has been called off.
fn Party.moment_of(self, track: Track) -> Text? {
  @schedule.reservations.get(track.song.id)?.moment
}

// When a track will end, unless a report stops it first.
pub fn Party.end_of(self, track: Track) -> Int {
  if @moment_of(track) is not none { return track.natural_end() }
  min(track.natural_end(), @schedule.deadline() else track.natural_end())
}

// Moves the clock on, and takes the track off if it has to stop.
pub fn Party.advance(edit self, now: Seconds) {
  proved require @is_sound() and now >= @now
  claim @is_sound() and @now == now and @keeps_promises_of(old self)
  claim @is_speech == old @is_speech and (@speech_start is not none) == @is_speech
  claim if @playing is some(track) {
    @allows(track, now) and not @is_speech and now < @end_of(track)
  }

  claim @playing == if (old self).plays_on(now) { old @playing } else { none }
  claim @records_time_since(old self)
  claim if (old @playing) is some(track)
      and @playing is none
      and not (old self).ends_anyway(track, now) {
    @schedule.next() is some(next) and @schedule.due(next) <= now
  }

  claim @schedule.keeps_order_of(old @schedule)
  claim @crowding == old @crowding and @schedule.under_way == old @schedule.under_way
  claim every name, _ in @groups { (old @groups).has(name) }

  claim every name, was in old @groups {
    @groups.get(name) is some(group)
      and group.seconds_played == was.seconds_played + (old self).seconds_heard(name, now)
      and group.has_wishes_of(was, besides: (old self).newly_played(now))
      and group.was_passed_over == was.was_passed_over
  }

  claim every name, group in @groups {
    every id, wish in group.wishes { identical((old @groups)[name].wishes.get(id), wish) }
  }

  // The only change to the reservations is that a song that has played is released.
  claim every id, kept in @schedule.reservations { (old @schedule.reservations).get(id) == kept }
  claim every id, _ in old @schedule.reservations {
    @schedule.reservations.has(id) or @played.has(id)
  }

  @charge_turn(until: now)
  @now = now
  @measure_speech()
  @last_tempo = none
  if @playing is some(track) and @has_to_stop(track) { @stop(track) }
  @is_skip_pending = false
  @is_newly_reserved = false

  // No request is new, or for a song that has just played. Saying so keeps the proof quick.
  prove every name, group in @groups {
    every id, _ in group.wishes {
      (old @groups)[name].wishes.has(id) and (old self).newly_played(now) != id
    }
  }

  prove every _, group in @groups {
    every id, _ in group.wishes { @has_rested(id) and not @ever_skipped.has(id) }
  }
}

// Charges the group whose turn it is for what's heard of its song from the last tick on.
fn Party.charge_turn(edit self, until: Seconds) {
  proved require @is_sound() and until >= @now

  track = @playing else return
  :request(name) = track.reason else return
  end = track.natural_end()
  @groups[name].seconds_played += Seconds(min(Int(until), end) - min(Int(@now), end))
}

// Notes when a speech began, and how late a long one has gone on.
fn Party.measure_speech(edit self) {
  if @speech_start is some(start) and Int(@now) - start >= long_speech {
    @schedule.last_speech = @now
  }

  @speech_start = if @is_speech { @speech_start else @now } else { none }
}

fn Party.has_to_stop(self, track: Track) -> Bool {
  @forbids(track)
    or @is_skip_pending
    or @is_speech
    or @now >= @end_of(track)
    or @is_cued_over(track)
}

// Takes off the track that's playing. Unless it counts as played, its song keeps its requests or
// its reservation.
fn Party.stop(edit self, track: Track) {
  // A blend would keep a forbidden song going under the next one.
  if not @forbids(track) { @last_tempo = track.song.tempo }
  if @counts_as_played(track) { @record_played(track.song.id) }
  @playing = none
}

// Whether a track that stops now has had its turn.
fn Party.counts_as_played(self, track: Track) -> Bool {
  is_half_heard = 2 * (Int(@now) - track.starts_at) >= track.song.length
  @is_skip_pending or @now >= track.natural_end() or (is_half_heard and not @forbids(track))
}

// Begins a song's hour of rest, and uses up the requests for it.
fn Party.record_played(edit self, id: Str) {
  @played[id] = @now
  groups.forget_requests(edit @groups, id)

  // It leaves the moment that it was playing for, but not one that has been planned since.
  if not @is_newly_reserved { @schedule.release(id) }
}

// Whether the family has banned a song since it started, or kept it for later.
fn Party.forbids(self, track: Track) -> Bool {
  if @banned.has(track.song.id) { return true }
  reservation = @schedule.reservations.get(track.song.id) else return false
  if reservation.is_held { return true }

  // The name alone won't do, since a new moment may have the name of one that was called off.
  @is_newly_reserved or track.reason != :moment(reservation.moment) or @now < reservation.at
}

// Whether a moment other than the track's own is under way, and has the floor.
fn Party.is_cued_over(self, track: Track) -> Bool {
  next = @schedule.next() else return false
  @schedule.under_way.has(next.moment) and @moment_of(track) != next.moment
}

// The rest of this file defines the terms that claims use. They restate the rules in order to check
// the code above, so don't merge them with it.

// What's true of a party between any two calls.
pub spec fn Party.is_sound(self) -> Bool {
  @schedule.is_sound()
    and (@speech_start is none or @playing is none)
    and (not (@is_skip_pending or @is_newly_reserved) or @playing is not none)
    and (if @playing is some(track) and track.reason is :request(name) { @groups.has(name) })
    and (every id, kept in @schedule.reservations {
      not @banned.has(id) and if @schedule.under_way.has(kept.moment) { kept.at <= @now }
    })
    and (every _, group in @groups { group.is_sound() and group.seconds_played <= @now })
    and (if @is_skip_pending and @playing is some(track) { @ever_skipped.has(track.song.id) })
    and (every id in @ever_skipped { @played.has(id) or @is_skipping(id) })
    and every _, group in @groups {
      every id, _ in group.wishes {
        @has_rested(id) and (not @ever_skipped.has(id) or @is_skipping(id))
      }
    }
}

// Whether a song hasn't played, or stopped an hour ago or more.
pub spec fn Party.has_rested(self, id: Str) -> Bool {
  if @played.get(id) is some(stopped) { @now >= stopped + 60 * 60 }
}

// Whether the next tick will stop this song for a skip.
spec fn Party.is_skipping(self, id: Str) -> Bool { @is_skip_pending and @playing?.song.id == id }

// The family's two rules: the song isn't banned, and if it's reserved, its moment has come and
// isn't held.
pub spec fn Party.allows(self, track: Track, time: Int) -> Bool {
  not @banned.has(track.song.id)
    and if @schedule.reservations.get(track.song.id) is some(kept) {
      track.reason == :moment(kept.moment) and kept.at <= time and not kept.is_held
    }
}

// Whether a song has had its turn: it has played or been skipped, and no new moment has it and no
// guest has asked for it since.
pub spec fn Party.is_done_with(self, id: Str) -> Bool {
  is_reserved = @schedule.reservations.has(id)
  if @playing?.song.id == id {
    @is_skip_pending and not (is_reserved and @is_newly_reserved)
  } else {
    @is_spent(id) and not is_reserved
  }
}

// Whether a song has played, and nobody has asked for it since.
pub spec fn Party.is_spent(self, id: Str) -> Bool { @played.has(id) and not @is_requested(id) }

// Whether every ban still stands, and every reservation that's held or whose time hasn't come,
// other than the one that a song was playing for when it was skipped or reached its end.
pub spec fn Party.keeps_promises_of(self, earlier: Party) -> Bool {
  identical(@banned, earlier.banned) and every id, kept in earlier.schedule.reservations {
    has_ended = earlier.is_heard_out(id, @now) and not earlier.is_newly_reserved
    if (kept.is_held or @now < kept.at) and not earlier.is_done_with(id) and not has_ended {
      @schedule.reservations.get(id) == kept
    }
  }
}

// How long a group's turn plays for, between the last tick and `time`.
pub spec fn Party.seconds_heard(self, group: Str, time: Int) -> Int {
  if @playing is some(track) and track.reason is :request(name) and name == group {
    max(min(time, track.starts_at + track.song.length) - @now, 0)
  } else {
    0
  }
}

// Whether the track that's playing has no reason to stop by `time`.
pub spec fn Party.plays_on(self, time: Int) -> Bool {
  @playing is some(track) and not @ends_anyway(track, time) and not @yields_to_moment(track, time)
}

// Whether a track is over, skipped, spoken over or forbidden.
pub spec fn Party.ends_anyway(self, track: Track, time: Int) -> Bool {
  time >= track.starts_at + track.song.length
    or @is_skip_pending
    or @is_speech
    or @is_forbidden(track, time)
}

// Whether the track that's playing has been banned, reserved or put off.
spec fn Party.is_forbidden(self, track: Track, time: Int) -> Bool {
  not @allows(track, time) or (@is_newly_reserved and @schedule.reservations.has(track.song.id))
}

// A cue stops any other song, and the clock stops an ordinary one that's two minutes over.
spec fn Party.yields_to_moment(self, track: Track, time: Int) -> Bool {
  next = @schedule.next() else return false
  kept = @schedule.reservations.get(track.song.id)
  if @schedule.under_way.has(next.moment) { return kept?.moment != next.moment }
  kept is none and time >= @schedule.due(next) + 2 * 60
}

// The track that stops at `time`, unless that's because it's forbidden.
spec fn Party.ending(self, time: Int) -> Track? {
  if @playing is some(track) and not @plays_on(time) and not @is_forbidden(track, time) {
    track
  } else {
    none
  }
}

// Whether a song is the one that's playing, and has reached its end by `time`.
pub spec fn Party.is_heard_out(self, id: Str, time: Int) -> Bool {
  @playing is some(track) and track.song.id == id and time >= track.starts_at + track.song.length
}

// The song that stops at `time` and counts as played: it was skipped or heard to its end, or at
// least half was heard and it isn't forbidden.
pub spec fn Party.newly_played(self, time: Int) -> Text? {
  if @playing is some(track)
      and (@is_skip_pending
        or @is_heard_out(track.song.id, time)
        or (@ending(time) is not none and 2 * (time - track.starts_at) >= track.song.length)) {
    track.song.id
  } else {
    none
  }
}

// Whether the party has an exact record of what happened since the tick before.
pub spec fn Party.records_time_since(self, earlier: Party) -> Bool {
  start = earlier.speech_start else @now
  @schedule.last_speech == (if @now - start >= 60 { @now } else { earlier.schedule.last_speech })
    and @speech_start == (if earlier.is_speech { start } else { none })
    and @last_tempo == earlier.ending(@now)?.song.tempo
    and not (@is_skip_pending or @is_newly_reserved)
    and identical(@ever_skipped, earlier.ever_skipped)
    and every id: Text {
      has_played = earlier.newly_played(@now) == id
      is_released = has_played and not earlier.is_newly_reserved
      @played.get(id) == (if has_played { @now } else { earlier.played.get(id) })
        and @schedule.reservations.get(id)
          == if is_released { none } else { earlier.schedule.reservations.get(id) }
    }
}
