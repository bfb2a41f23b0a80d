// The rules on turns, as the README gives them. Only claims use these, and they share no code with
// `Mood`, so that a slip there can't change both.
//
// A choice changes which groups have been passed over, so the rules read that from `earlier`, which
// is the party at any time from the last tick up to the choice.

import ./groups { Group }
import ./party { Party, Reason, Track }
import ./songs { Song }
import ./tempo

// Whether the track that has just started keeps every rule on turns.
pub spec fn are_kept(party: Party, earlier: Party, track: Track) -> Bool {
  // Outside a moment, the turn goes to a group with the fewest seconds of those with a suitable
  // song.
  (track.reason is :moment(_) or is_fair(party, earlier, track.song, track.reason))
    // A group never waits for the sake of a tempo that's then broken anyway.
    and breaks_tempo_fairly(party, track.song, track.reason)
    // A livelier request never waits behind a filler that isn't ready either, or behind such a song
    // of a group that has had more seconds.
    and settles_fairly(party, track.song, track.reason)
    // A group that loses a turn doesn't lose another before it has had one, however far off its
    // tempo is.
    and shuts_nobody_out(party, earlier, track.reason)
    // Nothing else lets a group ignore the tempo.
    and waives_tempo_rightly(party, earlier, track.reason)
}

// Whether the tempo is waived for the same groups as before, as it has to be if no track started.
pub spec fn waives_tempo_as_before(party: Party, earlier: Party) -> Bool {
  every name, group in party.groups { group.was_passed_over == is_passed_over(earlier, name) }
}

// Whether a song would hold the next moment up for two minutes at most.
pub spec fn is_short_enough(party: Party, song: Song) -> Bool {
  next = party.schedule.next() else return true
  party.now + song.length <= party.schedule.due(next) + 2 * 60
}

// Whether a song is no more than a step too calm for the build-up that counts.
pub spec fn is_lively_enough(party: Party, song: Song) -> Bool {
  goal = party.schedule.goal(party.now) else return true

  // A second that straddles two thirds of the build-up belongs to the later one.
  thirds = 3 * (party.schedule.due(goal) - party.now - 1)
  steps_left = if thirds < goal.build_up { 0 } else if thirds < 2 * goal.build_up { 1 } else { 2 }
  song.energy + 1 >= goal.song.energy - steps_left
}

pub spec fn follows_tempo(party: Party, song: Song) -> Bool {
  party.crowding is :empty or if party.last_tempo is some(last) { tempo.blends(last, song.tempo) }
}

// Whether a requested song is waiting on nothing but the tempo.
spec fn is_ready(party: Party, song: Song) -> Bool {
  not party.banned.has(song.id)
    and not party.schedule.reservations.has(song.id)
    and is_short_enough(party, song)
    and is_lively_enough(party, song)
}

pub spec fn has_song_ready(party: Party, group: Group) -> Bool {
  any _, wish in group.wishes { is_ready(party, wish.song) }
}

pub spec fn is_suitable(party: Party, song: Song, any_tempo: Bool) -> Bool {
  is_ready(party, song) and (any_tempo or follows_tempo(party, song))
}

pub spec fn is_passed_over(party: Party, name: Str) -> Bool {
  party.groups.get(name) is some(group) and group.was_passed_over
}

// Whether a group with at most so many seconds was passed over, and has a song ready.
pub spec fn may_break_tempo(party: Party, earlier: Party, seconds: Int) -> Bool {
  any name, group in party.groups {
    is_passed_over(earlier, name)
      and has_song_ready(party, group)
      and group.seconds_played <= seconds
  }
}

// If any group has a suitable song waiting, a request plays, and no group that has one has had
// fewer seconds than the group that it plays for. It follows the tempo, unless one of the first in
// line was passed over.
pub spec fn is_fair(party: Party, earlier: Party, song: Song, reason: Reason) -> Bool {
  every rival_name, rival in party.groups {
    any_tempo = is_passed_over(earlier, rival_name)
    if any _, wish in rival.wishes { is_suitable(party, wish.song, any_tempo) } {
      reason is :request(name)
        and party.groups.get(name) is some(group)
        and group.seconds_played <= rival.seconds_played
        and is_suitable(party, song, may_break_tempo(party, earlier, rival.seconds_played))
        and any _, wish in group.wishes { wish.song == song }
    }
  }
}

// Whether the turn went to a filler, or to a group that has had at least so many seconds.
spec fn went_past(party: Party, reason: Reason, seconds: Int) -> Bool {
  match reason {
    :request(name) => party.groups.get(name) is some(winner) and winner.seconds_played >= seconds
    :moment(_) => false
    :filler => true
  }
}

// Whether no group with a song ready lost the turn to one that breaks the tempo, other than the
// song of a group that has had no more seconds.
pub spec fn breaks_tempo_fairly(party: Party, song: Song, reason: Reason) -> Bool {
  follows_tempo(party, song) or every _, group in party.groups {
    not (has_song_ready(party, group) and went_past(party, reason, group.seconds_played + 1))
  }
}

// Whether a group has a request that may play, is short enough, and has more energy than a song.
spec fn has_livelier(party: Party, group: Group, song: Song) -> Bool {
  any _, wish in group.wishes {
    not party.banned.has(wish.song.id)
      and not party.schedule.reservations.has(wish.song.id)
      and is_short_enough(party, wish.song)
      and wish.song.energy > song.energy
  }
}

// Whether no group with a livelier request lost the turn to a song that's too long or too calm,
// other than the song of a group that has had no more seconds.
pub spec fn settles_fairly(party: Party, song: Song, reason: Reason) -> Bool {
  (is_short_enough(party, song) and is_lively_enough(party, song))
    or every _, group in party.groups {
      not (has_livelier(party, group, song) and went_past(party, reason, group.seconds_played + 1))
    }
}

// Whether the tempo kept a group from a turn that it was owed, or tied for.
pub spec fn loses_turn_to_tempo(party: Party, group: Group, reason: Reason) -> Bool {
  has_song_ready(party, group)
    and (every _, wish in group.wishes { not is_suitable(party, wish.song, false) })
    and went_past(party, reason, group.seconds_played)
}

// Whether the tempo is now waived for just those groups that it has cost a turn since their last.
pub spec fn waives_tempo_rightly(party: Party, earlier: Party, reason: Reason) -> Bool {
  every name, group in party.groups {
    has_lost_turn = is_passed_over(earlier, name) or loses_turn_to_tempo(party, group, reason)
    group.was_passed_over == (has_lost_turn and reason != :request(name))
  }
}

// Whether each group that had a song ready, and saw the turn go to a filler or to a group that has
// had more, was losing its first turn that way, and is now known to have lost it.
spec fn shuts_nobody_out(party: Party, earlier: Party, reason: Reason) -> Bool {
  every name, group in party.groups {
    if has_song_ready(party, group) and went_past(party, reason, group.seconds_played + 1) {
      not is_passed_over(earlier, name) and group.was_passed_over
    }
  }
}
