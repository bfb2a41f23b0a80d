# Reviews

## 2027-01-09, of 4f5280a
**No bug found.** There are seven cases below for the owner to decide.

### What was tried
Everything went through the built crate, from a Rust caller that isn't committed.
- README.md's commands and examples, and the demo.
- The edges of the hour before a song can be asked for again, and a second playing that meets a speech, a
  skip or a moment. Holds, lifts, cues and bans in a song's last second, and moments that a speech overran.
- 1,500 random parties of about four hours, ticked every second, with every kind of report. In a third of
  them all the songs were alike. About 100,000 songs started, and 40,000 of those had played before. Each party
  was checked for bans, reservations, holds, the hour, silence, shares and the preload. A twin of each got
  repeated requests and repeated ticks, and gave the same answers.
- No groups, empty names, ids with Hebrew or a NUL, numbers out of range, and the end of the clock.
- 100,000 songs. A tick took 1 to 2 ms, 3 ms with 300 groups, 4 ms with 90,000 bans, 8 ms with 200,000
  requests, and 21 ms with every song in one moment.

### For the owner to decide
Each begins a new party. Bubbie is a grandparent and Ari a classmate. Unless it says otherwise, a song has
tempo 120, length 200 and energy 3.

1. **Should the tempo outlast a short announcement?** The catalog is a, far (tempo 90) and near. Tick 0
   plays a. A speech runs from tick 150 to tick 155, which plays far. With no speech, near follows a. The
   tempo is also forgotten after a silence of one tick, or a song that's cut for a ban. That looks
   deliberate, since there's nothing left to blend with. But NOTES.md says that the next song follows the
   last one's tempo "however long ago that ended", which is true only of a late tick. Either that line or
   the program should change.
2. **Should a song that was heard to its end always count as played?** The catalog is a and b, and Ari asks
   for a. Tick 0 and 199. Plan the finale for 9000 with a, tick 200, and call the finale off. Tick 400 plays
   a again in full, on Ari's old request and 200 seconds after it ended. Likewise, a hora that's held in its
   last second stays on the list, with its last song to play again. This follows the rule that a cut song
   doesn't count, but a guest would say that it breaks the hour.
3. **Should a group's off-tempo favorite wait behind all its other requests?** While a song at 120 plays,
   both grandparents ask for a waltz at 87. One of them then asks for three songs at 120, and so does Ari.
   The waltz plays after all six, though it's the oldest request and has the most guests. Rule 5 protects
   the group's turn and not the song, so it waits for as long as the group has something that blends.
4. **When nothing suits a build-up, should a worse filler beat a request?** The catalog is h (energy 5),
   dirge (energy 1) and pop. Ari asks for pop, and the hora is planned for 200 with h and a build-up of 900.
   Tick 0 plays dirge, which nobody asked for and is further from the hora. Neither song risked being cut.
5. **Should a party survive a restart of the DJ's program?** It's kept only in memory, and no call saves or
   restores it. A new mixer plays a song that was skipped a moment before. Unless the DJ's program logs its
   calls and replays them, the bans, reservations, requests and seconds are gone too.
6. **Should a tick that's a second late start a song that wasn't preloaded?** The catalog is h, a (length
   199) and b, and the hora is planned for 200 with h. Tick 0 plays a, and tick 198 preloads b for 199. If
   the next tick is at 200, it blends into h, with nothing reported. README.md asks for a tick only "about
   once a second", and no call gives the song of a moment that isn't held, other than as the preload.
7. **Should a request for the song that's just been skipped be refused?** Tick 0 plays a. Skip it, and
   Bubbie's request for it is accepted. The next tick drops her request, and a is refused for the rest of the
   night. NOTES.md says that a request for a skipped song is refused, but that starts only at the next tick.

The open question in NOTES.md stands. A song that has played in full, and is skipped in the last second of its
second playing, is still refused more than an hour later.
