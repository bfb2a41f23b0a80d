# Party Request Mixer
This library chooses the next song at a party, for a DJ's program that's written in Rust. Guests ask for
songs, and it shares the dance floor between their groups, so that thirty classmates can't drown out two
grandparents. It also keeps to the family's bans and plans, chains songs whose tempos go together, and
stops for speeches.

Your program keeps the audio and the clock. It tells the mixer what happens, and asks it what to play. The
party is kept only in memory, so it doesn't outlast your program.

## Running a party
Build the crate, and run the demo, which prints the set list of a made-up bar mitzvah:

```sh
stet release mixer.stet --lib rust -o dist/rust
cargo run --manifest-path hosts/rust/Cargo.toml
```

To use it in your own program, add `stet_mixer = { path = "dist/rust" }` to the dependencies, with the path
from your program's folder. This is a whole party in short. Its times are seconds since the party began.

```rust
use stet_mixer::{Mixer, Plan, Song};

fn main() -> Result<(), Box<dyn std::error::Error>> {
    // Name the groups that share the floor, and add their guests and the catalog of songs.
    let mut mixer = Mixer::new(&["grandparents".into(), "classmates".into()])?;
    mixer.add_guest("Bubbie", "grandparents")?;
    mixer.add_guest("Ari", "classmates")?;
    for (id, tempo, energy) in [("Golden", 123, 4), ("Sway", 123, 2), ("Hava Nagila", 150, 5)] {
        mixer.add_song(&Song { id: id.into(), tempo, length: 180, energy })?;
    }

    // A ban is kept even if its song is added later. False means that it isn't in the catalog.
    if !mixer.ban("Chicken Dance")? {
        println!("Chicken Dance is banned, but isn't in the catalog. Is it spelled right?");
    }

    // Keep a song for the hora, an hour in, and have the music build toward it for 15 minutes.
    let songs = vec!["Hava Nagila".into()];
    mixer.plan_moment(&Plan { name: "hora".into(), songs, at: 3600, build_up: 900 })?;

    // A tick gives the mixer the time, and returns what to play and what to have loaded.
    mixer.request("Ari", "Golden")?;
    mixer.request("Bubbie", "Sway")?;
    let decks = mixer.tick(0)?;
    assert_eq!(decks.playing.unwrap().song.id, "Sway");
    assert_eq!(decks.preload.unwrap().song.id, "Golden");
    assert_eq!(mixer.tick(180)?.playing.unwrap().song.id, "Golden");

    // The chairs aren't ready, so the hora waits past its time. Load its song from this list.
    mixer.hold_moment("hora")?;
    assert!(mixer.tick(3700)?.playing.is_none());
    for held in mixer.held_moments()? {
        println!("The {} was due at {}, and starts with {}.", held.name, held.due, held.song.id);
    }

    // The family gives the word.
    mixer.cue_moment("hora")?;
    assert_eq!(mixer.tick(3750)?.playing.unwrap().song.id, "Hava Nagila");

    // Sway ended at 180, so it can be asked for again once a tick has reached 3780.
    assert!(mixer.request("Bubbie", "Sway").is_err());
    mixer.tick(3780)?;
    mixer.request("Bubbie", "Sway")?;
    assert_eq!(mixer.tick(3930)?.playing.unwrap().song.id, "Sway");
    Ok(())
}
```

At a real party, **call `tick` about once a second, and straight after each report.** Play its `playing`,
and load its `preload`. Each is a track, which has the song, why it was chosen, when it starts, and whether
to blend it into the last song or cut to it. A report changes nothing that's heard until the next tick.
Start a song only when a tick says so, since the preload can be banned at the last second. A tick takes
about 2 ms with 100,000 songs.

| To report | Call |
|-|-|
| A guest's request | `request` |
| The DJ's skip, and how full the floor is | `skip`, `report_floor` |
| The family's wishes | `ban`, `plan_moment`, `cue_moment`, `move_moment`, `cancel_moment` |
| That the family isn't ready, or is after all | `hold_moment`, `lift_hold` |
| A speech | `start_speech`, `end_speech` |

`shares` returns the seconds that each group has had. A call that the mixer refuses returns a `Problem`,
which prints as the reason.

Two slips are easy to make:
- **A tick's time can't be taken back.** One tick that's far ahead, such as one in milliseconds, makes every
  moment before it overdue, and any tick with an earlier time is then refused.
- **Calling a moment off frees its songs, even if its replacement is refused.** They can then play at the
  next tick like any others. So check that the new plan was accepted before you tick.

## Songs
A song's `id` is any text that tells your program which audio to play, and its `tempo` is in beats per
minute. Its `length` is the seconds from its start to the point where the next song should come in, which
may be sooner than the audio ends. Its `energy` is your own judgment of how lively it is, from 1 for a slow
dance to 5 for a hora. A tempo or a length of 0, or any other energy, is refused.

A song that stops has *played* if the DJ skipped it, if the tick finds that it has reached its end, or if at
least half was heard and it wasn't cut for being banned, reserved or put off. Any other keeps its requests
or its reservation, unless it's banned, and can start again from its beginning.

Playing a song uses up every group's requests for it, so it never comes back by itself. A guest can ask for
it again after an hour, which is 3600 seconds from the tick that found it over to the last tick before the
request. Until then, the request is refused as already played, and isn't remembered. A song that the DJ
skipped is refused from the skip on, and for the whole party.

## Moments
A *moment* is something special, such as the hora or the cake, with songs of its own that play one after
another. Planning it *reserves* those songs, so that they don't play before it. Any other song is an
*ordinary* one.

A moment is *due* at its plan's `at`, and starts at the first change of song from then on. If an ordinary
song holds it up for 2 minutes, that song is stopped. The family can also *cue* a moment, which starts it at
the next tick, or *put it off* by moving it to a later time.

A plan's `build_up` is the number of seconds before the moment is due in which the music works toward its
first song, and 0 means that there's no *build-up*. In each third of that time the preferred energy rises a
step, ending at the first song's own, and the tempo aims for that song's. So a build-up of 900 toward a song
of energy 5 prefers 3, then 4 and then 5, for five minutes each.

A speech stops the music. One that lasts a minute or more lets the floor go cold, so it earns a *warm-up*
of ordinary songs: a moment isn't due until 4 minutes after the speech, or the length of its build-up if
that's less. The warm-up ends early if the ordinary songs run out.

A hora may have to wait for the chairs and the photographer. Plan it for the time that you hope for, and
*hold* it. A held moment keeps its songs reserved and doesn't start, however late it gets, and other moments
go past it. The music builds toward its due time, and then stays at the last step for 10 minutes. Holding a
moment that has begun cuts its song, and puts off what's left of it.

A cue ends a hold, and a move keeps it. `lift_hold` ends it more gently than a cue: the moment goes by the
clock again, and the song that's playing gets at least 2 minutes to finish. A held song is never the
preload, and a cue gives no warning, so load the songs that `held_moments` lists.

The *next moment* is the first to come of those that aren't held. `next_moment` returns it and when it's
due, which includes any warm-up.

## How it chooses
A request waits until its song has played. The song is *ready* if it isn't banned or reserved, is short
enough to hold the next moment up for 2 minutes at most, and is no more than a step too calm for any
build-up. It's *suitable* if it also follows the last song's tempo, within 8% in the same, half or double
time. A *filler* is a song from the catalog that hasn't played and that nobody asked for.

At each change of song:
1. A moment that's due goes first, unless it's held.
2. Otherwise, of the groups with a suitable song waiting, the one that has had the fewest seconds goes.
3. Otherwise a suitable filler plays. If there's none, the mixer settles for less, and never for silence.

Any tempo will do on an empty floor, or for a group that the tempo has already cost a turn. But if the song
that's chosen would break the tempo, the turn goes to the group with the fewest seconds of all that have a
song ready. There's no tempo to follow after a speech or a silence, however short, or after a song that was
cut for being banned, reserved or put off. NOTES.md has the finer rules.

## What's proved
The compiler proves these for the calls that your program makes, in any order. The names in brackets say
where the claims are. `Mixer` and its calls are in mixer.stet, where the claims of `Mixer` and `tick` stand
under these same headings. `turns` and `Schedule` are in src/turns.stet and src/schedule.stet.

**Bans and reservations**
- Every ban is kept, whether or not the catalog has the song, and is never lifted. `ban` returns whether
  the catalog has it, and adds nothing to the catalog. [`ban`, `Mixer`]
- A tick never plays or preloads a banned song, or a song of a moment that's held. [`tick`]
- A tick never plays a reserved song before its moment's time, or preloads it for before then. [`tick`]
- A song that's banned, or reserved for later, is never blended into the next. [`tick`]
- Only the family's cue, move, hold, lift, cancellation or ban, or that song's being skipped or heard to
  its end, changes a reservation that's held or whose time hasn't come. [`Mixer`]

**Turns**
- A guest stays in the group that they were added to, and a request counts for that group and that song
  alone. A guest who repeats a request that's still waiting changes nothing at all.
  [`Mixer`, `add_guest`, `request`]
- Outside a moment, if any group has a suitable song waiting, the next song is a request that's ready.
  No group with a suitable song has had fewer seconds than the one that it plays for.
  [`tick`, by `turns.is_fair`]
- If there's a tempo to follow and a suitable request is waiting, an ordinary song breaks the tempo only
  when a group that it has already cost a turn has the fewest seconds of those with a suitable song.
  [`tick`, by `turns.is_fair` and `turns.waives_tempo_rightly`]
- A request that breaks the tempo never goes before a group that has a song ready and has had fewer
  seconds. A filler never breaks it while any group has a song ready.
  [`tick`, by `turns.breaks_tempo_fairly`]
- Outside a moment, a song that isn't ready never starts ahead of a livelier request that may play and is
  short enough for the next moment, unless it plays for a group that has had no more seconds.
  [`tick`, by `turns.settles_fairly`]
- A group with a song ready loses at most one turn, to a filler or to a group that has had more seconds,
  before it gets one. That protects the group, and not each of its songs: one that's off the tempo can
  wait for as long as the group has others that follow it. [`tick`, by `turns.shuts_nobody_out`]
- A group is charged for exactly the seconds of its own turns. [`tick`, `Mixer`]

**Moments**
- At each change of song, the next moment's song starts if it's due, and no moment's starts otherwise.
  It's due at its time, or once the warm-up after a speech is over or has run out of songs. [`tick`]
- A tick never plays an ordinary song once the next moment has been due for 2 minutes. An earlier
  moment's songs can hold it up for longer. [`tick`, here and under Stopping]
- A speech of a minute or more earns a warm-up of 4 minutes, or the length of the moment's build-up if
  that's less. A moment that has no build-up, was cued or has begun gets none. A shorter speech starts
  no warm-up and lengthens none, though it can stop the last song that one had.
  [`Schedule.due`, and `tick` here and under Stopping]
- `next_moment` names the next moment, and never reports it as due before its own time or after its whole
  warm-up. Straight after a tick that preloads its song, it's never reported as due later than that starts.
  [`next_moment`, and `is_due_by_its_preload` in proved.stet]
- Of the moments that aren't held, those that were cued or have begun go first, and the rest by their
  times. A moment's songs go in the order that they were planned.
  [`Schedule.next`, `plan_moment`, `cue_moment`, `Mixer`]
- A moment's build-up is in force from its length before the moment is due until it's due, whichever moment
  is next. Of the build-ups in force, the one that counts has the earliest time, and was planned first in a
  tie. [`Schedule.goal`]
- A moment with no build-up never takes another's out of force. [`spares_build_ups` in proved.stet]

**Holds**
- A held moment counts as neither cued nor begun. [`hold_moment`, and `Mixer` under Every call]
- A held moment is never the next moment, so it stops no song but its own, and makes none too long.
  Holding it changes no other moment's due time. [`Schedule.next`, `hold_moment`]
- Only `hold_moment` holds a moment, and only a cue or a lift ends the hold while the moment lasts.
  Holding one that's held, or lifting one that isn't, changes nothing.
  [`Mixer` here and under Bans and reservations, `move_moment`, `hold_moment`, `lift_hold`]
- A lift gives a late moment the last tick's time, and stops no song for 2 minutes after that tick.
  [`lift_hold`]
- A held moment's build-up, if it has one, is in force until 10 minutes after it's due. [`Schedule.goal`]
- `held_moments` has every held moment and no other, each with its due time and its first song. If
  nothing is reported after a tick but a held moment's cue and the end of a speech, the next tick starts
  the song that was listed. [`held_moments`, and `starts_its_listed_song` in proved.stet]

**Stopping**
- A song plays on until it ends, is skipped, banned, reserved or put off, or a speech or a moment needs
  the floor, and it stops at the first tick after that. If it's stopped for a moment, one starts.
  [`tick`, `Mixer`]
- A song that's skipped or heard to its end counts as played, whatever else was reported. One that's cut for
  being banned, reserved or put off otherwise doesn't, even a second before its end. [`tick`]
- A song that has played leaves the moment that it was playing for. [`tick`]

**Asking again**
- A known guest's request for a song in the catalog is refused if the song is banned or reserved, has ever
  been skipped, or as of the last tick has played within the hour. Otherwise it's accepted.
  [`request`, `skip`, `Mixer`]
- A new request adds that one guest. If their group wasn't waiting for the song, it joins the end of the
  group's line. How the line and the guests then decide among a group's songs is only tested. [`request`]
- The tick that counts a song as played begins its hour, and uses up every group's requests for it. Other
  requests keep their guests and their order. [`tick`, here and under Stopping]
- A song that has played is never played or preloaded again unless a newly planned moment reserves it or,
  if it was never skipped, a guest asks for it again. [`tick`, `Mixer`, `request`, `plan_moment`]
- Outside a moment, a song that has played starts only for a group that asked for it an hour or more after
  it last counted as played. It's never a filler, and never one that was skipped. [`tick`, `request`]

**Silence and the preload**
- A tick plays nothing during a speech. Otherwise it's silent only if every song is banned, played and not
  asked for since, held, or reserved for a time that hasn't come. [`tick`]
- There's a preload whenever a song that isn't held is left to follow, unless the clock would run out
  first. [`tick`]
- If nothing is reported but the end of a speech, and the next tick comes at the preload's time, the
  preload is what plays. If a silence comes first, that's proved with one tick in between, which comes
  when the song ends, or at once if none is playing. A tick that's even a second late may start another
  song, such as that of a moment that has just come due. [`plays_its_preload` in proved.stet]

**Every call**
- The speech, the floor, the skips, the bans and the moments that a tick goes by are the ones reported.
  [`Mixer`, and each call that reports one]
- A call that's refused changes nothing. [`Mixer`]
- No call can panic. [`must not panic`, at the top of mixer.stet]

## What's only tested
The proofs say whose turn it is, and stop short of which song fits best. These are only tested:
- Which of a group's songs or of the fillers plays, including the energy that the floor or a build-up
  prefers, the tempo that's aimed for, and the weight of more guests.
- Which of two tied groups goes first, the rest of what plays when no request is suitable, and whether any
  other track is blended or cut in.
- That the preload still holds when other ticks come before its time.
- Which plans are accepted, the reason that a refusal gives, what `shares` returns, and the exact time that
  `next_moment` gives during a warm-up.
- The order of `held_moments`, and that it lists a moment only once.
- The Rust caller, the refusal of a number that's out of range, and the example above.

The tests in tests/ are filed by subject. Those in tests/generated/ run random parties, short and long, with
and without holds, past a plain model that shares no code with the mixer, and expect the same track at every
tick. hosts/rust/ has the demo and its tests. To run the proofs and all the tests:

```sh
stet prove --thorough
stet test --thorough --scripts
```
