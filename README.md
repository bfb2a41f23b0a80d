# Party Request Mixer
A library that chooses the next song at a party, for a DJ's program in Rust. It shares the floor
between groups of guests, chains compatible tempos, builds toward moments such as the hora, and yields
to speeches. Your program keeps the audio and the clock.

## Running it
Build the crate, and run the demo, which prints the set list of a made-up bar mitzvah:

    stet release mixer.stet --lib rust -o dist/rust
    cargo run --manifest-path hosts/rust/Cargo.toml

In your own program, add `stet_mixer = { path = "dist/rust" }` to the dependencies.

```rust
use stet_mixer::{Mixer, Plan, Song};

fn main() -> Result<(), Box<dyn std::error::Error>> {
    let mut mixer = Mixer::new(&["grandparents".into(), "classmates".into()])?;
    mixer.add_guest("Bubbie", "grandparents")?;
    mixer.add_guest("Ari", "classmates")?;
    for (id, tempo, energy) in [("Golden", 123, 4), ("Sway", 123, 2), ("Hava Nagila", 150, 5)] {
        mixer.add_song(&Song { id: id.into(), tempo, length: 180, energy })?;
    }
    let songs = vec!["Hava Nagila".into()];
    mixer.plan_moment(&Plan { name: "hora".into(), songs, at: 3600, build_up: 900 })?;

    mixer.request("Ari", "Golden")?;
    mixer.request("Bubbie", "Sway")?;

    let decks = mixer.tick(0)?;
    assert_eq!(decks.playing.unwrap().song.id, "Sway");
    assert_eq!(decks.preload.unwrap().song.id, "Golden");
    Ok(())
}
```

Times are seconds since the party began. **Call `tick` about once a second, and straight after each
report.** Play its `playing`, and load its `preload`. A report changes nothing that's heard until the
next tick, and only a tick may start a song, since the preload can be banned at the last second.

| To report | Call |
|-|-|
| A guest's request | `request` |
| The DJ's skip, and how full the floor is | `skip`, `report_floor` |
| The family's wishes | `ban`, `plan_moment`, `cue_moment`, `move_moment`, `cancel_moment` |
| A speech | `start_speech`, `end_speech` |

`shares` returns each group's seconds, and `next_moment` what's coming. A tick takes about 2 ms with
100,000 songs. The party is kept only in memory. hosts/rust/ has the demo and its tests.

## How it chooses
1. A moment whose time has come goes first.
2. Otherwise, of the groups with a suitable song waiting, the one with the fewest seconds goes.
3. Otherwise a filler plays, which is a song from the catalog that nobody asked for. If no filler is
   suitable either, the mixer settles for less, and never for silence.

A song is *ready* if it isn't banned, reserved or already played, is short enough not to hold up the
next moment, and is lively enough for that moment's build-up. It's *suitable* if it also follows the last
song's tempo, within 8% in the same, half or double time. Any tempo will do on an empty floor, or for a
group that the tempo has already cost a turn. NOTES.md has the finer rules.

## What's proved
- A tick never plays or preloads a banned song, and a ban is never lifted.
- A tick never plays a reserved song before its moment's time, or preloads it for before then. Only the
  family's cue, move, cancellation or ban changes a reservation whose time hasn't come.
- A guest who asks for a song again changes nothing at all.
- Whenever a song is chosen outside a moment and some group has a suitable one waiting, it goes to such
  a group with the fewest seconds played. A group is charged for exactly the seconds of its own turns.
- A group with a song ready that loses a turn, to a filler or to a group that has had more, doesn't
  lose another that way before it has had one.
- A tick plays nothing during a speech. Otherwise it's silent only if every song is banned, reserved or
  already played.
- No index or arithmetic can fail.

## What's only tested
The rules on turns are proved of the function that a tick calls to choose a song, given the tempo,
length and energy that the party calls for. Working those out, from the last song, the floor and the
next moment, is only tested. So are which of a group's songs plays, when a song stops and counts as
played, that moments start on time and in order, the recovery from a speech, that the preload is what
then plays, and the Rust caller.

That a stored group name belongs to a group is checked at run time.
