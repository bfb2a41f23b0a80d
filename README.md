# Party Request Mixer
A library that chooses the next song at a party, for a DJ's program in Rust. It shares the floor
between groups of guests, chains compatible tempos, builds toward moments such as the hora, and yields
to speeches. Your program keeps the audio and the clock.

## Running it
Build the crate, and run the demo, which prints the set list of a made-up bar mitzvah:

    stet release mixer.stet --lib rust -o dist/rust
    cargo run --manifest-path hosts/rust/Cargo.toml

In your own program, add `stet_mixer = { path = "dist/rust" }` to the dependencies.

```rust
use stet_mixer::{Mixer, Plan, Song};

fn main() -> Result<(), Box<dyn std::error::Error>> {
    let mut mixer = Mixer::new(&["grandparents".into(), "classmates".into()])?;
    mixer.add_guest("Bubbie", "grandparents")?;
    mixer.add_guest("Ari", "classmates")?;
    for (id, tempo, energy) in [("Golden", 123, 4), ("Sway", 123, 2), ("Hava Nagila", 150, 5)] {
        mixer.add_song(&Song { id: id.into(), tempo, length: 180, energy })?;
    }

    // Every ban is kept, even if its song is added later. False means that it isn't in the catalog.
    for id in ["Chicken Dance", "Baby Shark"] {
        if !mixer.ban(id)? {
            eprintln!("{id} is banned, but isn't in the catalog. Is it spelled right?");
        }
    }

    let songs = vec!["Hava Nagila".into()];
    mixer.plan_moment(&Plan { name: "hora".into(), songs, at: 3600, build_up: 900 })?;

    mixer.request("Ari", "Golden")?;
    mixer.request("Bubbie", "Sway")?;

    let decks = mixer.tick(0)?;
    assert_eq!(decks.playing.unwrap().song.id, "Sway");
    assert_eq!(decks.preload.unwrap().song.id, "Golden");
    Ok(())
}
```

Times are seconds since the party began. **Call `tick` about once a second, and straight after each
report.** Play its `playing`, and load its `preload`. A report changes nothing that's heard until the
next tick, and only a tick may start a song, since the preload can be banned at the last second.

| To report | Call |
|-|-|
| A guest's request | `request` |
| The DJ's skip, and how full the floor is | `skip`, `report_floor` |
| The family's wishes | `ban`, `plan_moment`, `cue_moment`, `move_moment`, `cancel_moment` |
| That the family isn't ready, or is after all | `hold_moment`, `lift_hold` |
| A speech | `start_speech`, `end_speech` |

Two slips are easy to make:
- **A tick's time can't be taken back.** One tick that's far ahead, such as one in milliseconds, makes every
  moment before it overdue, and any tick with an earlier time is then refused.
- **Calling a moment off frees its songs, even if its replacement is refused.** They can then play at the
  next tick like any others. So check that the new plan was accepted before you tick.

`shares` returns each group's seconds. `next_moment` returns the next moment that isn't held, and when it's
due. That includes any warm-up after a speech, which ends early if the songs will run out. A tick takes
about 2 ms with 100,000 songs. The party is kept only in memory. hosts/rust/ has the demo and its tests.

## Holding a moment
A hora has to wait for the chairs and the photographer. Plan it for the time that you hope for, and hold
it. To carry on from the example above:

```rust
mixer.hold_moment("hora")?;
assert!(mixer.tick(3700)?.playing.is_some_and(|track| track.song.id == "Golden"));

// A held song is never the preload, and a cue gives no warning, so load it from this list.
for held in mixer.held_moments()? {
    println!("{} is due at {}, and starts with {}", held.name, held.due, held.song.id);
}

mixer.cue_moment("hora")?;
assert_eq!(mixer.tick(3750)?.playing.unwrap().song.id, "Hava Nagila");
```

A held moment keeps its songs reserved and doesn't start, however late it gets. Other moments go past it.
The music builds toward its due time, and then stays at the last step for 10 minutes.

A cue ends the hold and starts the moment at the next tick. `lift_hold` ends it more gently: the moment
goes by the clock again, and the song that's playing gets at least 2 minutes to finish. A move keeps the
hold. Holding a moment that has begun cuts its song, and puts off what's left of it.

## Asking for a song again
A song that has played can be requested again after an hour. That's 3600 seconds from the tick that found
it over to the last tick before the request. Until then, `request` refuses it as already played, and
doesn't remember that it was asked for. To carry on, "Sway" was found over at 3700:

```rust
mixer.tick(7299)?;
assert!(mixer.request("Bubbie", "Sway").is_err());

mixer.tick(7300)?;
mixer.request("Bubbie", "Sway")?;
assert_eq!(mixer.tick(7480)?.playing.unwrap().song.id, "Sway");
```

Playing a song uses up every group's requests for it, so it never comes back by itself or as a filler. A
new request waits its turn like any other. A song that the DJ skipped is refused from the skip on, and for
the whole party, even once a new moment has played it.

## How it chooses
1. A moment whose time has come goes first, unless it's held.
2. Otherwise, of the groups with a suitable song waiting, the one with the fewest seconds goes.
3. Otherwise a filler plays, which is a song from the catalog that hasn't played and that nobody asked
   for. If no filler is suitable either, the mixer settles for less, and never for silence. When no song
   is ready, a request that's short enough for the next moment goes before a filler with less energy.

A request waits until its song has played. The song is *ready* if it isn't banned or reserved, is short
enough not to hold up the next moment, and is lively enough for any build-up. It's *suitable* if it also
follows the last song's tempo, within 8% in the same, half or double time. Any tempo will do on an empty
floor, or for a group that the tempo has already cost a turn. But if the song that's chosen would break
the tempo, the turn goes to the group with the fewest seconds of all that have a song ready.

There's no tempo to follow after a speech or a silence, however short, or after a song that was cut for
being banned, reserved or put off. Any tempo will do then too.

The *next moment* is never a held one. Every moment has its build-up, whether or not it's next. If several
are in force, only that of the moment with the earliest time counts. NOTES.md has the finer rules.

## What's proved
These hold of the calls that your program makes, in any order.

A song that stops has *played* if it was skipped, if the tick finds that it has reached its end, or if at
least half was heard and it wasn't cut for being banned, reserved or put off. So a song that's cut for one
of those, even a second before its end, hasn't played, and unless it's banned can be heard again within the
hour.

**Bans and reservations**
- Every ban is kept, whether or not the catalog has the song, and is never lifted. `ban` returns whether
  the catalog has it, and adds nothing to the catalog.
- A tick never plays or preloads a banned song.
- A song that's banned, or reserved for later, is never blended into the next.
- A tick never plays a reserved song before its moment's time, or preloads it for before then. Only the
  family's cue, move, hold, lift, cancellation or ban, or that song's being skipped or heard to its end,
  changes a reservation that's held or whose time hasn't come.

**Turns**
- A guest stays in the group that they were added to, and a request counts for that group and that song
  alone. A guest who repeats a request that's still waiting changes nothing at all.
- Outside a moment, if any group has a suitable song waiting, the next song is a request that's ready.
  No group with a suitable song has had fewer seconds than the one that it plays for.
- A request that breaks the tempo never goes before a group that has a song ready and has had fewer
  seconds. A filler never breaks it while any group has a song ready.
- Outside a moment, a song that isn't ready never starts ahead of a livelier request that may play and is
  short enough for the next moment, unless it plays for a group that has had no more seconds.
- A group is charged for exactly the seconds of its own turns.
- A group with a song ready loses at most one turn, to a filler or to a group that has had more seconds,
  before it gets one. That protects the group, and not each of its songs: one that's off the tempo can
  wait for as long as the group has others that follow it.
- If there's a tempo to follow and a suitable request is waiting, an ordinary song breaks the tempo only
  when a group that it has already cost a turn has the fewest seconds of those with a suitable song.

**Asking again**
- A known guest's request for a song in the catalog is refused if the song is banned or reserved, has ever
  been skipped, or as of the last tick has played within the hour. Otherwise it's accepted.
- The tick that counts a song as played begins its hour, and uses up every group's requests for it. Other
  requests keep their guests and their order.
- Outside a moment, a song that has played starts only for a group that asked for it an hour or more after
  it last counted as played. It's never a filler, and never one that was skipped.
- A new request adds that one guest. If their group wasn't waiting for the song, it joins the end of the
  group's line. How the line and the guests then decide among a group's songs is only tested.

**Moments**
- At each change of song, the next moment's song starts if it's due, and no moment's starts otherwise.
  It's due at its time, or once the warm-up after a speech is over or has run out of songs.
- A speech of a minute or more earns a warm-up of 4 minutes, or the length of the moment's build-up if
  that's less. A moment that has no build-up, was cued or has begun gets none. A shorter speech starts
  no warm-up and lengthens none, though it can stop the last song that one had.
- `next_moment` names the next moment, and never reports it as due before its own time or after its whole
  warm-up. Straight after a tick that preloads its song, it's never reported as due later than that starts.
- Of the moments that aren't held, those that were cued or have begun go first, and the rest by their
  times. A moment's songs go in the order that they were planned.
- A tick never plays an ordinary song once the next moment has been due for 2 minutes. An earlier
  moment's songs can hold it up for longer.
- A moment's build-up is in force from its length before the moment is due until it's due, whichever moment
  is next. A moment with no build-up never takes another's out of force.
- Of the build-ups in force, the one that counts has the earliest time, and was planned first in a tie.

**Holds**
- While a moment is held, a tick never plays or preloads its songs. It counts as neither cued nor begun.
- A held moment is never the next moment, so it stops no song but its own, and makes none too long.
  Holding it changes no other moment's due time.
- Only `hold_moment` holds a moment, and only a cue or a lift ends the hold while the moment lasts.
  Holding one that's held, or lifting one that isn't, changes nothing.
- A lift gives a late moment the last tick's time, and stops no song for 2 minutes after that tick.
- A held moment's build-up, if it has one, is in force until 10 minutes after it's due.
- `held_moments` has every held moment and no other, each with its due time and its first song. If
  nothing is reported after a tick but a held moment's cue and the end of a speech, the next tick starts
  the song that was listed.

**Stopping and silence**
- A song plays on until it ends, is skipped, banned, reserved or put off, or a speech or a moment needs
  the floor, and it stops at the first tick after that. If it's stopped for a moment, one starts.
- A song that's skipped or heard to its end counts as played, whatever else was reported.
- A song that has played leaves the moment that it was playing for. It's never played or preloaded again
  unless a newly planned moment reserves it or, if it was never skipped, a guest asks for it again.
- A tick plays nothing during a speech. Otherwise it's silent only if every song is banned, played and not
  asked for since, held, or reserved for a time that hasn't come.
- There's a preload whenever a song that isn't held is left to follow, unless the clock would run out
  first.
- If nothing is reported but the end of a speech, and the next tick comes at the preload's time, the
  preload is what plays. If a silence comes first, that's proved with one tick in between, which comes
  when the song ends, or at once if none is playing. A tick that's even a second late may start another
  song, such as that of a moment that has just come due.

**Every call**
- The speech, the floor, the skip, the bans and the moments that a tick goes by are the ones reported.
- A call that's refused changes nothing, and no call can panic.

## What's only tested
The proofs say whose turn it is, and stop short of which song fits best. These are only tested:
- Which of a group's songs or of the fillers plays, including the energy that the floor or a build-up
  prefers, the tempo that's aimed for, and the weight of more guests.
- Which of two tied groups goes first, the rest of what plays when no request is suitable, and whether any
  other track is blended or cut in.
- That the preload still holds when other ticks come before its time.
- Which plans are accepted, the reason that a refusal gives, what `shares` returns, and the exact time that
  `next_moment` gives during a warm-up.
- The order of `held_moments`, and that it lists a moment only once.
- That a party with no holds goes just as it would if there were no holds to be had.
- That a party in which nobody asks for a song that has played goes just as it would if they couldn't.
- The Rust caller.

Besides the examples, tests/generated/referee.tests runs generated parties, short and long, with and without holds,
past a plain model that shares no code with the mixer, and expects the same track at every tick.

A number from Rust that's out of range, such as a tempo of 0, is checked and refused at run time.
