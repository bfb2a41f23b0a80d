# Reviews
The owner has decided all fourteen cases below. Cases 2, 4, 7 and 12 were faults, and are fixed. The others
stay as they were, and a skipped song stays refused for the whole party.

## 2027-01-09, of 4f5280a
**No bug found.** There are seven cases below for the owner to decide.

### What was tried
Everything went through the built crate, from a Rust caller that isn't committed.
- README.md's commands and examples, and the demo.
- The edges of the hour before a song can be asked for again, and a second playing that meets a speech, a
  skip or a moment. Holds, lifts, cues and bans in a song's last second, and moments that a speech overran.
- 1,500 random parties of about four hours, ticked every second, with every kind of report. In a third of
  them all the songs were alike. About 100,000 songs started, and 40,000 of those had played before. Each party
  was checked for bans, reservations, holds, the hour, silence, shares and the preload. A twin of each got
  repeated requests and repeated ticks, and gave the same answers.
- No groups, empty names, ids with Hebrew or a NUL, numbers out of range, and the end of the clock.
- 100,000 songs. A tick took 1 to 2 ms, 3 ms with 300 groups, 4 ms with 90,000 bans, 8 ms with 200,000
  requests, and 21 ms with every song in one moment.

### For the owner to decide
Each begins a new party. Bubbie is a grandparent and Ari a classmate. Unless it says otherwise, a song has
tempo 120, length 200 and energy 3.

1. **Should the tempo outlast a short announcement?** The catalog is a, far (tempo 90) and near. Tick 0
   plays a. A speech runs from tick 150 to tick 155, which plays far. With no speech, near follows a. The
   tempo is also forgotten after a silence of one tick, or a song that's cut for a ban. That looks
   deliberate, since there's nothing left to blend with. But NOTES.md says that the next song follows the
   last one's tempo "however long ago that ended", which is true only of a late tick. Either that line or
   the program should change.
2. **Should a song that was heard to its end always count as played?** The catalog is a and b, and Ari asks
   for a. Tick 0 and 199. Plan the finale for 9000 with a, tick 200, and call the finale off. Tick 400 plays
   a again in full, on Ari's old request and 200 seconds after it ended. Likewise, a hora that's held in its
   last second stays on the list, with its last song to play again. This follows the rule that a cut song
   doesn't count, but a guest would say that it breaks the hour.
3. **Should a group's off-tempo favorite wait behind all its other requests?** While a song at 120 plays,
   both grandparents ask for a waltz at 87. One of them then asks for three songs at 120, and so does Ari.
   The waltz plays after all six, though it's the oldest request and has the most guests. Rule 5 protects
   the group's turn and not the song, so it waits for as long as the group has something that blends.
4. **When nothing suits a build-up, should a worse filler beat a request?** The catalog is h (energy 5),
   dirge (energy 1) and pop. Ari asks for pop, and the hora is planned for 200 with h and a build-up of 900.
   Tick 0 plays dirge, which nobody asked for and is further from the hora. Neither song risked being cut.
5. **Should a party survive a restart of the DJ's program?** It's kept only in memory, and no call saves or
   restores it. A new mixer plays a song that was skipped a moment before. Unless the DJ's program logs its
   calls and replays them, the bans, reservations, requests and seconds are gone too.
6. **Should a tick that's a second late start a song that wasn't preloaded?** The catalog is h, a (length
   199) and b, and the hora is planned for 200 with h. Tick 0 plays a, and tick 198 preloads b for 199. If
   the next tick is at 200, it blends into h, with nothing reported. README.md asks for a tick only "about
   once a second", and no call gives the song of a moment that isn't held, other than as the preload.
7. **Should a request for the song that's just been skipped be refused?** Tick 0 plays a. Skip it, and
   Bubbie's request for it is accepted. The next tick drops her request, and a is refused for the rest of the
   night. NOTES.md says that a request for a skipped song is refused, but that starts only at the next tick.

The open question in NOTES.md stands. A song that has played in full, and is skipped in the last second of its
second playing, is still refused more than an hour later.

## 2027-01-09, a second review, of 723fbca
**No bug found.** There are seven more cases below for the owner to decide.

### What was tried
This looked where the review above didn't, again from Rust callers that aren't committed.
- The two promises that a party goes just as it did before, against crates built from the old commits:
  8f249e5, before asking again, and 305a53a, before holds. Each got 5,000 random parties, or 1.1 million
  ticks, less the requests that it refused as already played. Every answer was the same as today's.
- 2,000 more parties, each changed in three ways that shouldn't matter: with its refused calls left out, with
  its clock 4 billion seconds later, and with an idle group, a banned song and a held moment added. None did.
- Eight parties at once on threads with small stacks, and one mixer shared by eight threads.
- Memory, which stayed at about 11 MB from tick 250,000 to tick 750,000, with a request and a refused call
  before each. It didn't grow over 20,000 mixers that were made and dropped either.
- Many moments, half cued and half held. A tick took 1.5 ms with 1,000, and 31 ms with 5,000.
- Gaps that NOTES.md names, and a DJ's slips, which gave the cases below.

### For the owner to decide
These follow the written rules, and the worst come first. They're set up as the cases above are, and a moment
has no build-up unless one is given.

8. **Should a short announcement end the hora?** The catalog is a and h, and the hora is planned for 0 with h.
   Tick 0 plays h. A speech runs from tick 100 to tick 105, which plays a. Half of h was heard, so the hora is
   over, and a cue is refused as unknown. Had the speech begun at 99, h would have started again. With a
   10-minute medley, "stand back from the chairs" can cost 5 minutes, unless the DJ plans the hora afresh.
9. **Should a group that starts asking late get the floor until it has caught up?** Bubbie asks for 40 songs,
   and they play for an hour. Ari then asks for 40 others. The classmates get the next 18 in a row, and the
   grandparents hear nothing of theirs from 3600 to 7200. That's the rule of fewest seconds, but it's also the
   drowning out that SPEC.md wants to prevent. It takes only an hour in which the classmates ask for nothing.
10. **Should a moment's songs be changed without releasing them?** The catalog is a, h1 and h2, and the hora is
    planned for 3600 with h1. Tick 0. The only way to add h2 is to call the hora off and plan it again. Do that,
    but misspell h2, so that the plan is refused. Tick 200 plays h1 as a filler, nearly an hour early. With no
    slip, the tick that README.md asks for after the cancellation can start h1 too, if a song ends just then.
11. **Should one wrong time be beyond repair?** The catalog is a, b and h, and the hora is planned for 3600 with
    h. Tick 0, and then 60000, as if a minute were given in milliseconds. That starts the hora. Ticks 61, 62
    and so on are all refused, so neither a ban nor a speech stops it. The DJ's program has to keep to the wrong
    clock, on which every moment is overdue, or start a new mixer and lose the party (case 5).
12. **Should a small moment just before the hora cancel its build-up?** The catalog is t, h (energy 5), slow
    (energy 1) and pop (energy 5). The hora is planned for 200 with h and a build-up of 900, and tick 0 plays
    pop. If a fanfare is also planned for 190 with t, tick 0 plays slow. NOTES.md says that an earlier moment
    "shortens" a later one's build-up, and here nothing is left of it, though the fanfare has none of its own.
13. **Should holding one moment let another cut a song without warning?** The catalog is a, b, c and h. The hora
    is planned for 100 with h and a build-up of 900, and the cake for 150 with c. A speech runs from tick 0 to
    tick 300, which plays a to warm up. Tick 430 preloads b. Hold the hora, and a second tick at 430 stops a for
    c, which wasn't loaded. The cake was waiting behind the hora, and is now over 2 minutes late. So rule 13
    holds, but to the DJ the hold stopped a song that wasn't its own.
14. **Should two late moments keep their order when both holds are lifted?** The catalog is a, b, c and h. Plan
    the cake for 200 with c, and then the hora for 100 with h, and hold both. Tick 0, 200 and 300. Lift the hora,
    and then the cake. Tick 400 plays the cake, though the hora was earlier, listed first and lifted first. Both
    took the time 300, and the cake was planned first. With the clock a second on between the lifts, the hora
    would be earlier.
