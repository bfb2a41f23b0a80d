// Chooses the music for a party. The DJ's program reports what happens, calls `tick`, and plays
// what that returns.

// The claims of `Mixer` and of `Mixer.tick` are grouped under the headings of "What's proved" in
// README.md.

// A panic would cost the DJ the whole party's state.
must not panic

import ./src/choice
import ./src/forecast
import ./src/groups { Group }
import ./src/party { Crowding, Party, Track }
import ./src/problems { Problem }
import ./src/schedule { Reservation }
import ./src/songs { Seconds, Song }
import ./src/timeline
import ./src/turns

// What the DJ's program should be doing.
pub data Decks {
  // The track that should be heard now. If it's none, there should be no music.
  playing: Track?,
  // The track to have loaded. Any report can change it, so don't start it until it's `playing`.
  preload: Track?,
}

// A special moment, such as the hora.
pub data Plan {
  name: Text,
  // The ids of its songs, which play one after another.
  songs: List<Text>,
  // It starts at the first change of song from this time on.
  at: Seconds,
  // How long before that the music starts to build toward its first song.
  build_up: Seconds = 0,
}

// The moment that's next or under way, and when its next song is due. That includes any warm-up
// after a speech of a minute or more, which ends early if the songs run out.
pub data Upcoming { name: Text, due: Int }

// A moment that's held, when it's due, and the song that it would start with.
pub data Held { name: Text, due: Int, song: Song }

// How much of the floor a group has had.
pub data Share { group: Text, seconds_played: Seconds }

// One party, from its first song to its last.
pub type Mixer { catalog: Map<Text, Song>, group_of_guest: Map<Text, Text>, party: Party }
  // -- Bans and reservations --
  // A ban is never lifted.
  claim every method {
    every id in old @party.banned { @party.banned.has(id) }
  }
  // Only the family brings a reserved song forward or ends its hold, and only they, a skip or
  // its own end release it.
  claim every method except [ban, cue_moment, move_moment, hold_moment, lift_hold, cancel_moment] {
    @party.keeps_promises_of(old @party)
  }
  // Only a plan reserves a song.
  claim every method except [plan_moment] {
    every id, _ in @party.schedule.reservations { (old @party.schedule.reservations).has(id) }
  }

  // -- Turns --
  // Every guest is in one of the groups.
  claim every _, name in @group_of_guest { @party.groups.has(name) }
  // A guest never changes groups.
  claim every method except [add_guest] { identical(@group_of_guest, old @group_of_guest) }
  // Only a guest makes a request, and only a tick uses one up.
  claim every method except [request, tick] {
    every name, was in old @party.groups { identical(@party.groups[name].wishes, was.wishes) }
  }
  // No report makes a request be forgotten, so it can't be made afresh while it waits.
  claim every method except [tick] {
    every guest: Text, song: Text {
      if (old self).has_asked(guest, song) { @has_asked(guest, song) }
    }
  }
  // No report changes who is owed a turn.
  claim every method except [tick] {
    every name, was in old @party.groups {
      @party.groups.get(name) is some(group)
        and group.seconds_played == was.seconds_played
        and group.was_passed_over == was.was_passed_over
    }
  }

  // -- Moments --
  // Reserved songs stay in the order that they were planned.
  claim every method except [plan_moment] { @party.schedule.keeps_order_of(old @party.schedule) }
  // Only these calls change which moments count as cued or begun.
  claim every method except [plan_moment, cue_moment, move_moment, hold_moment, tick] {
    @party.schedule.under_way == old @party.schedule.under_way
  }

  // -- Holds --
  // Nothing is held unless the family asks.
  claim every method except [hold_moment] {
    every id, kept in @party.schedule.reservations {
      if kept.is_held { (old @party.schedule.reservations).get(id)?.is_held == true }
    }
  }

  // -- Stopping --
  // No report changes what's heard, or the record of it.
  claim every method except [tick] {
    @party.playing == old @party.playing
      and @party.now == old @party.now
      and identical(@party.played, old @party.played)
      and @party.speech_start == old @party.speech_start
      and @party.schedule.last_speech == old @party.schedule.last_speech
  }

  // -- Asking again --
  // Only a new plan or a new request brings back a song that has played.
  claim every method except [plan_moment, request] {
    every id: Text {
      if (old @party).is_done_with(id) { @party.is_done_with(id) }
    }
  }
  // A skip is never forgotten.
  claim every method {
    every id in old @party.ever_skipped { @party.ever_skipped.has(id) }
  }

  // -- Every call --
  // A call that's refused changes nothing.
  claim every method {
    if fails { identical(self, old self) }
  }
  // The speech, the floor, the skips and the bans that a tick goes by are the ones reported.
  claim every method except [start_speech, end_speech] { @party.is_speech == old @party.is_speech }
  claim every method except [report_floor] { @party.crowding == old @party.crowding }
  claim every method except [skip, tick] { @party.is_skip_pending == old @party.is_skip_pending }
  claim every method except [skip] { identical(@party.ever_skipped, old @party.ever_skipped) }
  claim every method except [ban] { identical(@party.banned, old @party.banned) }
  // So are the moments, and whether one has just reserved the song that's playing.
  claim every method except [
    plan_moment,
    cue_moment,
    move_moment,
    hold_moment,
    lift_hold,
    cancel_moment,
    ban,
    tick,
  ] {
    identical(@party.schedule.reservations, old @party.schedule.reservations)
  }
  claim every method except [plan_moment, tick] {
    @party.is_newly_reserved == old @party.is_newly_reserved
  }
  // The catalog has each song under its own id. Only `add_song` changes it, and never a song in it.
  claim every id, song in @catalog { song.id == id }
  claim every method except [add_song] { identical(@catalog, old @catalog) }
  claim every method {
    every id, song in old @catalog { @catalog.get(id) == song }
  }
  // What's requested or reserved is the catalog's song, with its real tempo, length and energy.
  claim every _, group in @party.groups {
    every id, wish in group.wishes { @catalog.get(id) == wish.song }
  }
  claim every id, kept in @party.schedule.reservations { @catalog.get(id) == kept.song }
  // The party's own records agree with each other.
  claim @party.is_sound()

// Whether a guest's request for a song is still waiting.
spec fn Mixer.has_asked(self, guest: Str, song: Str) -> Bool {
  @group_of_guest.get(guest) is some(name)
    and @party.groups.get(name) is some(group)
    and group.wishes.get(song) is some(wish)
    and wish.guests.has(guest)
}

// These let the steps in proved.stet speak of the party and the catalog.
pub spec fn Mixer.state(self) -> Party { @party }

pub spec fn Mixer.songs(self) -> Map<Text, Song> { @catalog }

// Begins a party whose floor these groups share. When they're tied, the one that's named first goes
// first.
export fn Mixer.new(groups: [Text]) -> Mixer fails Problem {
  claim succeeds == every at, name in groups { not groups[..at].has(name) }
  claim if succeeds {
    result.party.groups.keys() == groups and result.group_of_guest.is_empty()
  }

  // Nothing has been reported or heard yet.
  claim if succeeds {
    start = result.party
    start.now == 0
      and start.playing is none
      and start.crowding is :dancing
      and not start.is_speech
      and start.speech_start is none
      and start.schedule.last_speech is none
      and start.banned.is_empty()
      and start.played.is_empty()
      and start.ever_skipped.is_empty()
      and start.schedule.reservations.is_empty()
      and every _, group in start.groups { group.wishes.is_empty() and not group.was_passed_over }
  }

  var party = Party {}
  for at, name in groups {
    invariant party.groups.keys() == groups[..at]

    if party.groups.has(name) { fail :duplicate_group(name) }
    party.groups[name] = Group {}
  }

  Mixer { catalog: Map(), group_of_guest: Map(), party }
}

// Adds a guest, before or during the party. A guest is in one group for the whole party.
export fn Mixer.add_guest(edit self, guest: Str, group: Str) fails Problem {
  claim succeeds == (@party.groups.has(group) and not (old @group_of_guest).has(guest))
  claim every other: Text {
    @group_of_guest.get(other)
      == if succeeds and other == guest { group } else { (old @group_of_guest).get(other) }
  }

  if not @party.groups.has(group) { fail :unknown_group(group) }
  if @group_of_guest.has(guest) { fail :duplicate_guest(guest) }
  @group_of_guest[guest] = group
}

// Adds a song to the catalog, before or during the party.
export fn Mixer.add_song(edit self, song: Song) fails Problem {
  claim succeeds == not (old @catalog).has(song.id)
  claim if succeeds { @catalog.get(song.id) == song }

  if @catalog.has(song.id) { fail :duplicate_song(song.id) }
  @catalog[song.id] = song
}

// Reports that a guest asked for a song. If their request for it is still waiting, nothing changes.
// A song that has played can be asked for again an hour after it stopped, unless it was skipped.
export fn Mixer.request(edit self, guest: Str, song: Str) fails Problem {
  // It's accepted unless the song is banned, reserved, skipped or played within the hour.
  claim succeeds
    == (@group_of_guest.has(guest)
      and @catalog.has(song)
      and @party.is_available(song)
      and @party.has_rested(song)
      and not @party.ever_skipped.has(song))
  claim if succeeds { @has_asked(guest, song) }

  // A repeat changes nothing at all.
  claim if (old self).has_asked(guest, song) { identical(self, old self) }

  // It counts for that guest's group and that song, and for no other.
  claim every name, was in old @party.groups {
    every id: Text {
      (id == song and @group_of_guest.get(guest) == name)
        or identical(@party.groups[name].wishes.get(id), was.wishes.get(id))
    }
  }

  // It adds one guest's weight, and a song that the group wasn't waiting for joins the end of its
  // line.
  claim if succeeds {
    was = (old @party.groups)[@group_of_guest[guest]].wishes
    wishes = @party.groups[@group_of_guest[guest]].wishes
    wishes.keys() == (if was.has(song) { was.keys() } else { was.keys() + [song] })
      and every other: Text {
        wishes[song].guests.has(other)
          == (other == guest or (was.get(song) is some(wish) and wish.guests.has(other)))
      }
  }

  // It brings back no song but its own.
  claim every id: Text {
    if (old @party).is_done_with(id) and id != song { @party.is_done_with(id) }
  }

  group = @group_of_guest.get(guest) else fail :unknown_guest(guest)
  if @party.banned.has(song) { fail :banned(song) }
  wanted = @catalog.get(song) else fail :unknown_song(song)
  if @party.schedule.reservations.has(song) { fail :reserved(song) }
  if @party.ever_skipped.has(song) or @party.is_resting(song) { fail :already_played(song) }
  @party.groups[group].request(guest, wanted)
}

// Bans a song for the rest of the party. If it's playing, the next tick stops it. Returns whether
// the catalog has the song, so that a misspelled id can be caught. The ban is kept either way.
export fn Mixer.ban(edit self, song: Str) -> Bool {
  claim result == @catalog.has(song)
  claim @party.banned.has(song)
  claim every id in @party.banned { id == song or (old @party.banned).has(id) }
  claim every id, kept in old @party.schedule.reservations {
    id == song or @party.schedule.reservations.get(id) == kept
  }

  @party.banned.add(song)
  @party.schedule.release(song)
  @catalog.has(song)
}

// Has the next tick end the song that's playing. It's named so that a skip that arrives late can't
// end the song after it.
export fn Mixer.skip(edit self, song: Str) fails Problem {
  claim succeeds == (@party.playing?.song.id == song)
  claim if succeeds { @party.is_skip_pending and @party.ever_skipped.has(song) }
  claim every id in @party.ever_skipped { id == song or (old @party.ever_skipped).has(id) }

  if not (@party.playing is some(track) and track.song.id == song) { fail :not_playing(song) }
  @party.is_skip_pending = true
  @party.ever_skipped.add(song)
}

// Reports how full the floor is. That holds until it's next reported.
export fn Mixer.report_floor(edit self, crowding: Crowding) {
  claim @party.crowding == crowding

  @party.crowding = crowding
}

// Plans a moment, and reserves its songs until then.
export fn Mixer.plan_moment(edit self, plan: Plan) fails Problem {
  // Its songs are reserved as it says, in its order, and it's neither held nor under way.
  claim if succeeds {
    every id in plan.songs {
      @party.schedule.reservations.get(id) is some(kept)
        and kept.moment == plan.name
        and kept.at == plan.at
        and kept.build_up == plan.build_up
        and not kept.is_held
    }
  }

  claim if succeeds {
    @party.schedule.under_way == (old @party.schedule).under_way_besides(plan.name)
      and @party.schedule.reservations.keys()
        == (old @party.schedule.reservations).keys().filter(id => not plan.songs.has(id))
          + plan.songs
  }

  // It takes no song from another moment, but one that was skipped there.
  claim if succeeds {
    every id in plan.songs {
      not (old @party.schedule.reservations).has(id) or (old @party).is_done_with(id)
    }
  }

  // Every other song is reserved as it was.
  claim every id: Text {
    plan.songs.has(id)
      or @party.schedule.reservations.get(id) == (old @party.schedule.reservations).get(id)
  }

  // It brings back no song but its own.
  claim every id: Text {
    if (old @party).is_done_with(id) and not plan.songs.has(id) { @party.is_done_with(id) }
  }

  // A song that's already playing is no part of the new moment, so it has to stop.
  claim if succeeds and @party.playing is some(track) and plan.songs.has(track.song.id) {
    every time: Seconds { not @party.plays_on(time) }
  } else {
    @party.is_newly_reserved == old @party.is_newly_reserved
  }

  songs = @check_plan(plan)
  @party.free_skipped(plan.songs)
  @party.schedule.plan(plan.name, songs, plan.at, plan.build_up)
  if @party.playing is some(track) and plan.songs.has(track.song.id) {
    @party.is_newly_reserved = true
  }
}

// Returns a plan's songs, or fails with the first reason to refuse it. A skipped song that the plan
// would free is treated as if it had left its moment already.
fn Mixer.check_plan(self, plan: Plan) -> List<Song> fails Problem {
  freed = @party.song_freed_by(plan.songs)
  if @party.schedule.reservations.any((id, kept) => kept.moment == plan.name and freed != id) {
    fail :duplicate_moment(plan.name)
  }

  if plan.songs.is_empty() { fail :empty_moment(plan.name) }

  var songs = List<Song>(), ids = Set<Text>()
  for at, id in plan.songs {
    invariant songs.map(song => song.id) == plan.songs[..at]
    invariant every song in songs { @catalog.get(song.id) == song }
    invariant every index, song in songs {
      ids.has(song.id) and every other in songs[..index] { other.id != song.id }
    }

    invariant every song in songs {
      not @party.banned.has(song.id)
        and (freed == song.id or not @party.schedule.reservations.has(song.id))
    }

    if @party.banned.has(id) { fail :banned(id) }
    song = @catalog.get(id) else fail :unknown_song(id)

    // If two moments shared a song, the first would play it early for the second.
    is_taken = @party.schedule.reservations.has(id) and freed != id
    if is_taken or not ids.add(id) { fail :reserved(id) }
    songs.push(song)
  }

  songs
}

// Reports that the family wants a moment now, which ends any hold on it. The next tick stops any
// other song for it.
export fn Mixer.cue_moment(edit self, name: Str) fails Problem {
  claim every id, kept in old @party.schedule.reservations {
    cued = Reservation { ..kept, at: @party.now, is_held: false }
    @party.schedule.reservations.get(id) == if kept.moment == name { cued } else { kept }
  }

  claim succeeds == (old @party.schedule).has_moment(name)
  claim if succeeds {
    @party.schedule.under_way == [name] + (old @party.schedule).under_way_besides(name)
  }

  // Its first song is now the next to play.
  claim every _, kept in old @party.schedule.reservations {
    if kept.moment == name and (old @party.schedule).opens(kept) {
      @party.schedule.next() is some(next) and next.song == kept.song and next.moment == name
    }
  }

  if not @party.schedule.has_moment(name) { fail :unknown_moment(name) }
  @party.schedule.cue(name, @party.now)
}

// Gives a moment, or what's left of it, another time. If it's held, it stays held.
export fn Mixer.move_moment(edit self, name: Str, at: Seconds) fails Problem {
  claim @party.schedule.has_moved(name, at, old @party.schedule)
  claim succeeds == (old @party.schedule).has_moment(name)
  claim if succeeds {
    @party.schedule.under_way == (old @party.schedule).under_way_besides(name)
  }

  if not @party.schedule.has_moment(name) { fail :unknown_moment(name) }
  @party.schedule.move(name, at)
}

// Keeps a moment, or what's left of it, from starting until the family is ready. If its song is
// playing, the next tick stops that.
export fn Mixer.hold_moment(edit self, name: Str) fails Problem {
  claim succeeds == (old @party.schedule).has_moment(name)
  claim every id, kept in old @party.schedule.reservations {
    held = Reservation { ..kept, is_held: true }
    @party.schedule.reservations.get(id) == if kept.moment == name { held } else { kept }
  }

  claim if succeeds {
    @party.schedule.under_way == (old @party.schedule).under_way_besides(name)
  }

  // Holding one that's held changes nothing.
  claim if (old @party.schedule).is_holding(name) { identical(self, old self) }

  // Every other moment is due when it was.
  claim every _, kept in old @party.schedule.reservations {
    kept.moment == name or @party.schedule.due(kept) == (old @party.schedule).due(kept)
  }

  if not @party.schedule.has_moment(name) { fail :unknown_moment(name) }
  @party.schedule.hold(name)
}

// Ends a hold without a cue, so that the song that's playing can finish. The moment then goes by
// the clock, and if its time is before the last tick, it takes that tick's.
export fn Mixer.lift_hold(edit self, name: Str) fails Problem {
  claim succeeds == (old @party.schedule).has_moment(name)
  claim every id, kept in old @party.schedule.reservations {
    lifted = Reservation {
      ..kept,
      at: if kept.at < @party.now { @party.now } else { kept.at },
      is_held: false,
    }

    @party.schedule.reservations.get(id)
      == if kept.moment == name and kept.is_held { lifted } else { kept }
  }

  // Lifting one that isn't held changes nothing.
  claim if not (old @party.schedule).is_holding(name) { identical(self, old self) }

  // However late the moment is, it stops no song for 2 minutes.
  claim every time: Seconds {
    if time < @party.now + 2 * 60 and (old @party).plays_on(time) { @party.plays_on(time) }
  }

  if not @party.schedule.has_moment(name) { fail :unknown_moment(name) }
  @party.schedule.lift(name, @party.now)

  // All of the moment's songs changed alike. Saying so keeps the proof quick.
  prove @party.schedule.is_sound()
}

// Calls a moment off. Its songs become ordinary ones.
export fn Mixer.cancel_moment(edit self, name: Str) fails Problem {
  claim @party.schedule.changes_only(name, old @party.schedule)
  claim succeeds == (old @party.schedule).has_moment(name)
  claim not @party.schedule.has_moment(name)

  if not @party.schedule.has_moment(name) { fail :unknown_moment(name) }
  @party.schedule.cancel(name)
}

// Reports that someone has taken the microphone. The next tick stops the music.
export fn Mixer.start_speech(edit self) {
  claim @party.is_speech

  @party.is_speech = true
}

// Reports that the speech is over. The next tick starts the music again.
export fn Mixer.end_speech(edit self) {
  claim not @party.is_speech

  @party.is_speech = false
}

// Moves the party's clock to `now`, and says what to play. Call it every second or so, and straight
// after each report. Music starts and stops only here.
export fn Mixer.tick(edit self, now: Seconds) -> Decks fails Problem {
  spec is_change_of_song = not old @party.is_speech and not (old @party).plays_on(now)

  // -- Bans and reservations --
  // Nothing is played or preloaded that's banned, held, or reserved for a later time.
  claim if succeeds and result.playing is some(track) { (old @party).allows(track, now) }
  claim if succeeds and result.preload is some(track) { @party.allows(track, track.starts_at) }

  // A blend keeps the last song going for a while, so that's never one that was cut as forbidden.
  claim if succeeds and is_change_of_song and result.playing?.transition == :blend {
    (old @party.playing) is some(was) and (old @party).allows(was, now)
  }

  // -- Turns --
  // Each change of song keeps the rules on turns, and nothing else changes who was passed over.
  claim if succeeds {
    if is_change_of_song and result.playing is some(track) {
      turns.are_kept(@party, old @party, track)
    } else {
      turns.waives_tempo_as_before(@party, old @party)
    }
  }

  // A group is charged for each second that its turn was heard, and for nothing else.
  claim if succeeds {
    every name, was in old @party.groups {
      @party.groups.get(name) is some(group)
        and group.seconds_played == was.seconds_played + (old @party).seconds_heard(name, now)
    }
  }

  // -- Moments --
  // Moments start on time and in order.
  claim if succeeds {
    if is_change_of_song {
      choice.keeps_schedule(@party, @catalog, old @party.schedule.under_way)
    } else {
      @party.schedule.under_way == old @party.schedule.under_way
    }
  }

  // No moment is left waiting for long behind ordinary songs, unless it's held.
  claim if succeeds and result.playing is some(track) {
    @party.schedule.reservations.has(track.song.id)
      or every _, kept in @party.schedule.reservations {
        kept.is_held or now < @party.schedule.latest_due(kept) + 2 * 60
      }
  }

  // Until a speech has lasted a minute, every moment that hasn't just begun is due when it was.
  claim if succeeds and now - ((old @party.speech_start) else now) < 60 {
    every _, kept in @party.schedule.reservations {
      result.playing?.reason == :moment(kept.moment)
        or @party.schedule.due(kept) == (old @party.schedule).due(kept)
    }
  }

  // -- Stopping --
  // A song plays on until it has a reason to stop, and no longer.
  claim if succeeds {
    if (old @party).plays_on(now) {
      result.playing == old @party.playing
    } else if result.playing is some(track) {
      track.starts_at == now
    }
  }

  // The mixer never cuts a song short by itself, except to start a moment.
  claim if succeeds
      and (old @party.playing) is some(was)
      and not (old @party).ends_anyway(was, now) {
    result.playing is some(track) and (track == was or track.reason is :moment(_))
  }

  // What counts as played, the tempo to follow and the end of a speech are recorded exactly.
  claim if succeeds { @party.records_time_since(old @party) }

  // A skip always counts the song as played.
  claim if succeeds and old @party.is_skip_pending and (old @party.playing) is some(was) {
    @party.played.has(was.song.id)
  }

  // A song that was heard to its end has had its turn, whatever was reported. Its hour begins, no
  // request for it is left, and only a moment that has just been planned can keep it.
  claim every id: Text {
    if succeeds and (old @party).is_heard_out(id, now) {
      @party.played.get(id) == now
        and @party.is_spent(id)
        and (old @party.is_newly_reserved or @party.is_done_with(id))
    }
  }

  // -- Asking again --
  // Playing a song uses up every group's requests for it. The others keep their guests and places.
  claim if succeeds {
    every name, was in old @party.groups {
      @party.groups[name].has_wishes_of(was, besides: (old @party).newly_played(now))
    }
  }

  // A song that has played is neither heard nor preloaded without a new plan or a new request.
  claim if succeeds and result.playing is some(track) {
    not (old @party).is_done_with(track.song.id)
  }

  claim if succeeds and result.preload is some(track) { not @party.is_done_with(track.song.id) }

  // Outside a moment, a song that has played starts again only for a group that has asked for it
  // since. That's never as a filler, within the hour, or after a skip.
  claim if succeeds and is_change_of_song and result.playing is some(track) {
    if track.reason is not :moment(_) and @party.played.get(track.song.id) is some(stopped) {
      track.reason is :request(name)
        and @party.groups[name].wishes.has(track.song.id)
        and now >= stopped + 60 * 60
        and not @party.ever_skipped.has(track.song.id)
    }
  }

  // -- Silence and the preload --
  // No music plays over a speech. Otherwise it only stops when nothing may play.
  claim if succeeds and old @party.is_speech { result.playing is none }
  claim if succeeds and result.playing is none and not old @party.is_speech {
    every id, _ in @catalog {
      if @party.schedule.reservations.get(id) is some(kept) {
        kept.is_held or now < kept.at
      } else {
        @party.banned.has(id) or @party.is_spent(id)
      }
    }
  }

  // There's a preload unless no song is left to follow, or the clock runs out first.
  claim if succeeds and result.preload is none { forecast.has_no_sequel(@party, @catalog) }

  // A tick does just what the forecast does to its copy, which is why a preload comes true.
  claim if succeeds {
    identical(@party, timeline.at_time(old @party, old @catalog, now))
      and identical(@catalog, old @catalog)
      and result.preload == forecast.next_track(@party, @catalog)
  }

  // -- Every call --
  // A tick is refused only if the clock would go back. Otherwise it returns what's playing now.
  claim fails == (now < old @party.now)
  claim if succeeds { result.playing == @party.playing and @party.now == now }

  if now < @party.now { fail :clock_went_back }

  @party = timeline.at_time(@party, @catalog, now)
  Decks { playing: @party.playing, preload: forecast.next_track(@party, @catalog) }
}

// Returns each group's share of the floor, up to the last tick.
export fn Mixer.shares(self) -> List<Share> {
  @party.groups.map((name, group) => Share { group: name, seconds_played: group.seconds_played })
}

// Returns the next moment that isn't held, with any delay that a speech has caused up to the last
// tick. If no other ordinary song is left, that delay ends with the song that's playing.
export fn Mixer.next_moment(self) -> Upcoming? {
  // It's never reported as due before its own time, or after its whole warm-up.
  claim if @party.schedule.next() is some(next) {
    result is some(upcoming)
      and upcoming.name == next.moment
      and next.at <= upcoming.due <= @party.schedule.due(next)
  } else {
    result is none
  }

  reservation = try @party.schedule.next()
  Upcoming { name: reservation.moment, due: forecast.expected_due(@party, @catalog, reservation) }
}

// Returns the held moments, by their times and then in the order that they were planned. A cue
// gives no warning, so have their songs loaded. A skip or a speech shows here from the next tick.
export fn Mixer.held_moments(self) -> List<Held> {
  // It has every held moment and no other, each with its due time and its first song.
  claim every _, kept in @party.schedule.reservations {
    kept.is_held == any held in result { held.name == kept.moment }
  }

  claim every held in result {
    @party.schedule.reservations.get(held.song.id) is some(kept)
      and @party.schedule.opens(kept)
      and held == Held { name: kept.moment, due: @party.schedule.due(kept), song: kept.song }
  }

  @party.schedule.held()
    .map(kept => Held { name: kept.moment, due: @party.schedule.due(kept), song: kept.song })
}
