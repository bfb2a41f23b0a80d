// Chooses the track to start at a change of song, and notes whom the choice passed over.

import ./groups { Group }
import ./mood { Mood }
import ./party { Party, Reason, Track, Transition }
import ./schedule { Reservation, Schedule }
import ./songs { Energy, Seconds, Song }
import ./tempo
import ./turns

// What a song has to meet to be picked. README.md uses "suitable" and "ready" in the same way.
type Standard =
  // It's ready, and follows the tempo.
  | suitable
  // It's available, short enough for the next moment, and lively enough for any build-up.
  | ready
  // It's available, short enough for the next moment, and has more energy than this.
  | livelier_than(Energy)
  // It isn't banned or reserved.
  | available

data Pick { song: Song, reason: Reason }

// Starts the next track, if any song may play.
pub fn start_next(edit party: Party, catalog: Map<Text, Song>) {
  proved require is_catalog_of(catalog, party)
  proved require party.is_sound() and party.playing is none and party.speech_start is none
  claim party.is_sound()

  // It changes only the track, the moments that are under way, and who has been passed over.
  claim identical(party, Party {
    ..old party,
    playing: party.playing,
    groups: party.groups,
    schedule: Schedule { ..old party.schedule, under_way: party.schedule.under_way },
  })

  claim every name, _ in party.groups { (old party.groups).has(name) }
  claim every name, was in old party.groups {
    party.groups.get(name) is some(group)
      and group.seconds_played == was.seconds_played
      and identical(group.wishes, was.wishes)
  }

  // The track is one that may start, and is blended only into a song that has just ended.
  claim if party.playing is some(track) {
    track.starts_at == party.now
      and party.now < party.end_of(track)
      and may_start(old party, track.song, track.reason)
  }

  claim if party.playing?.transition == :blend { party.last_tempo is not none }

  // It keeps the rules on moments and on turns.
  claim keeps_schedule(party, catalog, old party.schedule.under_way)
  claim if party.playing is some(track) { turns.are_kept(party, old party, track) }

  // The music only stops when nothing may play.
  claim if party.playing is none {
    identical(party, old party)
      and not has_song_left(party, catalog)
      and every _, kept in party.schedule.reservations { kept.is_held or party.now < kept.at }
  }

  // A moment waits for its warm-up only while there's a song to warm the floor up with.
  mood = Mood.of(party)
  pick = pick_moment(party, warms_up: true)
    else choose(party, catalog, mood)
    else pick_moment(party, warms_up: false)
  Pick { song, reason } = pick else return

  match reason {
    :moment(name) => party.schedule.under_way.push_unique(name)
    :request(_) | :filler => note_passed_over(edit party, mood, reason)
  }

  // Marking the groups changes nothing that let the song break the tempo.
  prove every seconds: Int {
    if reason is not :moment(_) and turns.may_break_tempo(old party, old party, seconds) {
      turns.may_break_tempo(party, old party, seconds)
    }
  }

  blends = party.last_tempo is some(last) and tempo.blends(last, song.tempo)
  transition: Transition = if blends { :blend } else { :cut }
  party.playing = Track { song, reason, transition, starts_at: party.now }
}

// The next moment's song, if that's due.
fn pick_moment(party: Party, warms_up: Bool) -> Pick? {
  proved require party.is_sound()
  claim if result is some(pick) {
    pick.reason is :moment(_) and may_start(party, pick.song, pick.reason)
  }

  claim if party.schedule.next() is some(next)
      and party.now >= if warms_up { party.schedule.due(next) } else { next.at } {
    result == Pick { song: next.song, reason: :moment(next.moment) }
  } else {
    result is none
  }

  reservation = try party.schedule.next()
  due = if warms_up { party.schedule.due(reservation) } else { Int(reservation.at) }
  if party.now < due { return none }
  Pick { song: reservation.song, reason: :moment(reservation.moment) }
}

// The ordinary song to start, which is a request or a filler.
fn choose(party: Party, catalog: Map<Text, Song>, mood: Mood) -> Pick? {
  proved require mood.is_true_to(party)
  claim if result is some(pick) {
    pick.reason is not :moment(_) and party.is_available(pick.song.id)
  }

  claim if result is some(pick) { turns.is_fair(party, party, pick.song, pick.reason) }
  claim if result is some(pick) { turns.breaks_tempo_fairly(party, pick.song, pick.reason) }
  claim if result is some(pick) { turns.settles_fairly(party, pick.song, pick.reason) }
  claim if result is some(pick) and pick.reason is :request(name) { party.groups.has(name) }
  claim if result is some(pick) and party.is_sound() {
    is_called_for(party, pick.song, pick.reason)
  }

  claim if result is some(pick) and party.is_sound() and is_catalog_of(catalog, party) {
    catalog.has(pick.song.id)
  }

  claim if result is none and party.is_sound() {
    every _, song in catalog { not party.is_available(song.id) or party.is_spent(song.id) }
  }

  // If the group that's owed the turn can't follow this tempo, the song that plays in its place
  // leads toward the one that it wants.
  owed = pick_request(party, mood, :ready)
  bridge = Mood { ..mood, aim: owed?.song.tempo else mood.aim }

  if whose_turn(party, mood, :suitable) is some(name) {
    if owed?.reason == :request(name) { return pick_for_group(party, name, mood, :suitable) }

    // A group that was passed over may break the tempo, and then nobody need wait for its sake.
    stand_in = try pick_for_group(party, name, bridge, :suitable)
    return if mood.keeps_beat(stand_in.song) { stand_in } else { owed }
  }

  pick_filler(party, catalog, bridge, :suitable)
    else owed
    else pick_filler(party, catalog, mood, :ready)
    else last_resort(party, catalog, mood)
}

// What plays when no song is ready.
fn last_resort(party: Party, catalog: Map<Text, Song>, mood: Mood) -> Pick? {
  proved require mood.is_true_to(party)
  claim if result is some(pick) { turns.settles_fairly(party, pick.song, pick.reason) }

  // A song that's too long will be cut short, so a filler takes that risk before a request does.
  fallback =
    pick_filler(party, catalog, mood, :available) else return pick_request(party, mood, :available)

  // A request that's short enough runs no such risk, and goes first if it's livelier.
  pick_request(party, mood, :livelier_than(fallback.song.energy)) else fallback
}

// Whether a song meets a standard. For a group that has been passed over, any tempo will do.
fn meets(party: Party, mood: Mood, standard: Standard, song: Song, any_tempo: Bool) -> Bool {
  suits = match standard {
    :suitable => mood.is_short_enough(song)
      and mood.is_lively_enough(song)
      and (any_tempo or mood.keeps_beat(song))
    :ready => mood.is_short_enough(song) and mood.is_lively_enough(song)
    :livelier_than(energy) => mood.is_short_enough(song) and song.energy > energy
    :available => true
  }

  suits and party.is_available(song.id)
}

fn has_waiting(party: Party, mood: Mood, standard: Standard, group: Group) -> Bool {
  group.wishes.any((_, wish) => meets(party, mood, standard, wish.song, group.was_passed_over))
}

// The group with the fewest seconds played, of those that have a song that meets the standard.
fn whose_turn(party: Party, mood: Mood, standard: Standard) -> Text? {
  claim if result is some(name) {
    party.groups.get(name) is some(group) and has_waiting(party, mood, standard, group)
  }

  claim every _, rival in party.groups {
    if has_waiting(party, mood, standard, rival) {
      result is some(name) and party.groups[name].seconds_played <= rival.seconds_played
    }
  }

  var turn: Text? = none, fewest_seconds = Int.max_value()
  for name, group in party.groups {
    invariant if turn is some(leader) {
      party.groups.get(leader) is some(best) and best.seconds_played == fewest_seconds
    } else {
      fewest_seconds == Int.max_value()
    }

    if group.seconds_played < fewest_seconds and has_waiting(party, mood, standard, group) {
      turn = name
      fewest_seconds = group.seconds_played
    }
  }

  turn
}

// The best request of the group whose turn it is.
fn pick_request(party: Party, mood: Mood, standard: Standard) -> Pick? {
  pick_for_group(party, try whose_turn(party, mood, standard), mood, standard)
}

// The group's song that best fits the mood. A tie goes to the one that more of its guests asked
// for, and then to the one that has waited longest.
fn pick_for_group(party: Party, name: Str, mood: Mood, standard: Standard) -> Pick? {
  proved require party.groups.has(name)
  claim if result is some(pick) {
    pick.reason == :request(name) and party.is_available(pick.song.id)
  }

  claim (result is not none) == has_waiting(party, mood, standard, party.groups[name])
  claim if result is some(pick) {
    meets(party, mood, standard, pick.song, party.groups[name].was_passed_over)
      and any _, wish in party.groups[name].wishes { wish.song == pick.song }
  }

  group = party.groups[name]
  waiting = group.wishes.values()
    .filter(wish => meets(party, mood, standard, wish.song, group.was_passed_over))
  best = try waiting.min_by(wish => (mood.misfit(wish.song), -wish.guests.size))
  Pick { song: best.song, reason: :request(name) }
}

// The catalog's song that best fits the mood. It's never one that has played, or one that was asked
// for, since that would give a group time that isn't counted.
fn pick_filler(party: Party, catalog: Map<Text, Song>, mood: Mood, standard: Standard) -> Pick? {
  claim if result is some(pick) { pick.reason is :filler and party.is_available(pick.song.id) }
  claim if result is some(pick) { not party.played.has(pick.song.id) }
  claim if result is some(pick) {
    any _, song in catalog { song == pick.song }
  }

  claim if result is none {
    every _, song in catalog {
      not meets(party, mood, standard, song, false)
        or party.played.has(song.id)
        or party.is_requested(song.id)
    }
  }

  var best: Song? = none
  for _, song in catalog {
    if best is some(rival) and mood.misfit(rival) <= mood.misfit(song) { continue }
    if not meets(party, mood, standard, song, false) { continue }
    if not party.played.has(song.id) and not party.is_requested(song.id) { best = song }
  }

  Pick { song: try best, reason: :filler }
}

// Marks each group that only the tempo kept from this turn. With a filler, there's no winner.
fn note_passed_over(edit party: Party, mood: Mood, reason: Reason) {
  proved require mood.is_true_to(party) and reason is not :moment(_)
  proved require if reason is :request(name) { party.groups.has(name) }
  claim identical(party, Party { ..old party, groups: party.groups })
  claim every name, _ in party.groups { (old party.groups).has(name) }
  claim every name, was in old party.groups {
    party.groups.get(name) is some(group)
      and identical(group, Group { ..was, was_passed_over: group.was_passed_over })
  }

  claim turns.waives_tempo_rightly(party, old party, reason)

  winner: Str? = if reason is :request(name) { name } else { none }
  winning_seconds = winner.map(name => party.groups[name].seconds_played) else Seconds.max_value()
  owed = party.groups.filter((_, group) => {
    group.seconds_played <= winning_seconds
      and has_waiting(party, mood, :ready, group)
      and not has_waiting(party, mood, :suitable, group)
  })

  spec before = party

  // What the code tests of a group is what the rules do. Saying so keeps the next step quick.
  prove every _, was in before.groups {
    has_waiting(before, mood, :ready, was) == turns.has_song_ready(before, was)
      and has_waiting(before, mood, :suitable, was)
        == any _, wish in was.wishes { turns.is_suitable(before, wish.song, was.was_passed_over) }
  }

  prove every name, was in before.groups {
    was.was_passed_over or owed.has(name) == turns.loses_turn_to_tempo(before, was, reason)
  }

  for name, edit group in party.groups {
    group.was_passed_over = winner != name and (group.was_passed_over or owed.has(name))
  }

  // The loop changes nothing but the marks, so the same groups have still lost this turn.
  prove every name, _ in party.groups { before.groups.has(name) }
  prove every name, was in before.groups {
    party.groups.get(name) is some(group)
      and identical(group.wishes, was.wishes)
      and group.seconds_played == was.seconds_played
      and group.was_passed_over == (winner != name and (was.was_passed_over or owed.has(name)))
  }

  prove every name, group in party.groups {
    turns.loses_turn_to_tempo(party, group, reason)
      == turns.loses_turn_to_tempo(before, before.groups[name], reason)
  }
}

// The rest of this file defines the terms that claims use. They restate the rules in order to check
// the code above, so don't merge them with it.

// Whether a song may start now, for this reason.
pub spec fn may_start(party: Party, song: Song, reason: Reason) -> Bool {
  if reason is :moment(name) {
    party.schedule.reservations.get(song.id) is some(kept)
      and kept.moment == name
      and kept.at <= party.now
      and not kept.is_held
  } else {
    party.is_available(song.id) and is_called_for(party, song, reason)
  }
}

// Whether a request is one that its group has waiting, and a filler hasn't played.
spec fn is_called_for(party: Party, song: Song, reason: Reason) -> Bool {
  if reason is :request(name) {
    party.groups.get(name) is some(group) and group.wishes.has(song.id)
  } else {
    not party.played.has(song.id)
  }
}

// Whether each song is under its own id, and every request is for one of them.
pub spec fn is_catalog_of(catalog: Map<Text, Song>, party: Party) -> Bool {
  (every id, song in catalog { song.id == id }) and every _, group in party.groups {
    every id, wish in group.wishes { catalog.get(id) == wish.song }
  }
}

// Whether any ordinary song may start.
pub spec fn has_song_left(party: Party, catalog: Map<Text, Song>) -> Bool {
  any id, _ in catalog {
    not (party.banned.has(id) or party.is_spent(id) or party.schedule.reservations.has(id))
  }
}

// Whether a change of song started the next moment's song if that was due, and no moment's if not.
// What was due depends on the moments that were under way before the change, and there's no warm-up
// without a song for it.
pub spec fn keeps_schedule(
  party: Party,
  catalog: Map<Text, Song>,
  was_under_way: List<Text>,
) -> Bool {
  schedule = Schedule { ..party.schedule, under_way: was_under_way }
  if schedule.next() is some(next)
      and (schedule.due(next) <= party.now
        or (next.at <= party.now and not has_song_left(party, catalog))) {
    party.playing is some(track)
      and track.song == next.song
      and track.reason == :moment(next.moment)
      and party.schedule.under_way
        == if was_under_way.has(next.moment) {
          was_under_way
        } else {
          was_under_way + [next.moment]
        }
  } else {
    party.schedule.under_way == was_under_way
      and if party.playing is some(track) { track.reason is not :moment(_) }
  }
}
