# Notes

## Open questions
None.

## Rules that must always hold
1. A song that the family banned never plays and is never preloaded, whether the ban or the song came
   first.
2. A song that's reserved for a special moment never plays early. While its moment is held, it's neither
   played nor preloaded.
3. Repeating a request that's still waiting gets the song no sooner.
4. When several groups have a suitable song waiting, the one with the fewest seconds played goes next.
5. The classmates' tempo can't keep the grandparents' songs off the floor.
6. No music plays over a speech. Otherwise the music never stops while there's a song that may play.
7. A song plays on until it ends, or a report or a moment stops it.
8. A song that has played, as one that was skipped or heard to its end always has, comes back only for a
   newly planned moment or, if it was never skipped, for a request made an hour or more after it stopped.
9. Moments that aren't held start on time and in order.
10. A speech of less than a minute never changes when a moment is due, counting its whole warm-up. But it
    can stop the last song that the warm-up had, which ends that early and brings forward the time that
    `next_moment` reports.
11. A held moment never changes when another is due, counting that one's whole warm-up, and never stops a
    song that isn't its own.
12. A moment with no build-up never takes another's build-up out of force.
13. Straight after a tick that preloads the next moment's song, that moment is never reported as due later
    than the preload starts.

## Other rules
These are the ones that neither SPEC.md nor README.md gives. README.md explains the words.

**Songs**
- Songs are known by their ids alone, so each version of one has to be banned or reserved.
- A tick may be any amount late and still blend. The song that it starts follows the tempo of the one that
  it finds over, however long ago that ended.

**Choosing**
- A group's song is the one that best fits the energy that's wanted, then one that blends, then the one
  nearest any tempo that's being aimed for, then the one with the most guests, then the oldest request.
- An empty floor prefers an energy of 4 or 5, and a packed one 3 or less. A build-up overrides both.
- Groups with equal seconds go in the order that they were named. Equal fillers go in catalog order.
- The tempo has cost a group a turn if it had songs ready, none of them followed the tempo, and the turn
  went to a filler or to a group with at least as many seconds. The song that plays in that group's place
  aims for its tempo.
- When no song is ready, the filler that fits best plays, even if it's too long and will be stopped. But
  requests that may play, are short enough for the next moment and have more energy than that filler go
  before it, at any tempo. Of the groups that have one, that with the fewest seconds goes, and its song is
  chosen among those as usual. With no filler, any request that may play will do.

**Requests**
- A song that two groups want plays once, and only the group whose turn it was is charged.
- A group that starts asking late has had no seconds, so it goes first until it has caught up.
- Playing a song uses up even the requests that were made while it played. If the same guests ask again
  after the hour, those are new requests.

**Refusals**
- Only the first fault is given. A request's guest comes before its song, and a plan's name before its
  songs, which go in order. A song is refused as banned, then as reserved, and then as already played.
- A banned id is refused as banned, even if the catalog doesn't have it.
- A skip has to name the song that's playing.
- A song can be reserved only once at a time. Having played, even within the hour, doesn't prevent that.
- Cueing, moving, holding, lifting or calling off a moment that isn't planned, or is over, is refused as
  unknown.

**Moments**
- A moment is over once it has no song left, even if it was just held or moved. A ban takes a song out of it.
- Only the family puts another moment between a moment's songs.
- Of the moments that were cued or have begun, the latest cue goes first. Other moments with the same time
  go in the order that they were planned. A moment that's moved counts as neither cued nor begun.
- A cue gives a moment the last tick's time. During a speech, it waits for that to end.
- Warm-ups are left aside in deciding which moment goes first, and whose build-up counts. So after a speech,
  later moments keep their order, and their times if they can.
- A moment that's planned around the song that's playing keeps that song, even if it's then skipped or
  found at its end.
- A skipped song stays in its moment until the next tick. So a request for it is refused as reserved, and the
  moment keeps its name and can still be cued, moved or called off. But a plan that names the song takes it
  out of that moment at once.

**Holds**
- A moment keeps its time when it's held. Its song is cut only if it's still held at the next tick.
- A hold ends with its moment, so a new one of the same name isn't held.
- A moment that was overdue behind one that's then held becomes the next moment. If it's 2 minutes late, it
  stops an ordinary song at the next tick, with no preload.
- A held moment is due when any other would be, warm-up included. Its build-up counts for songs that start
  less than 10 minutes after that. If a move or a speech makes it due later, the build-up follows, even one
  that had run out. With no build-up, it has no effect on the choice.
- The list of held moments goes by their times, leaving warm-ups aside, and then in the order that they
  were planned. It shows a hold, cue, lift, move, cancellation or ban at once, as it does a plan that takes
  a skipped song. It shows a skip, a speech or the end of a song from the next tick.

**Speeches**
- A speech lasts from the first tick that finds it going on to the first that finds it over. Each is
  measured alone, but two with no tick between them are one. While one is going on, the preload and
  `next_moment` go by its length up to the last tick.
- When no other ordinary song is left that may start, the warm-up that `next_moment` reports ends with the
  song that's playing, or at the last tick if none is, where that's sooner. A song that a report will stop
  counts as playing to its end until the next tick.
- That shortens only the report. The choice of songs and the list of held moments go by the whole warm-up.
