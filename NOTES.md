# Notes

## Open questions
None.

## Rules that must always hold
1. A song that the family banned never plays and is never preloaded, whether the ban or the song came
   first.
2. A song that's reserved for a special moment never plays early. While its moment is held, it's neither
   played nor preloaded.
3. Repeating a request that's still waiting gets the song no sooner.
4. When several groups have a suitable song waiting, the one with the fewest seconds played goes next.
5. The classmates' tempo can't keep the grandparents' songs off the floor.
6. No music plays over a speech. Otherwise the music never stops while there's a song that may play.
7. A song plays on until it ends, or a report or a moment stops it.
8. A song that has played, as one that was skipped or heard to its end always has, comes back only for a
   newly planned moment or, if it was never skipped, for a request made an hour or more after it stopped.
9. Moments that aren't held start on time and in order.
10. A speech of less than a minute never changes when a moment is due, counting its whole warm-up. But it
    can stop the last song that the warm-up had, which ends that early and brings forward the time that
    `next_moment` reports.
11. A held moment never changes when another is due, counting that one's whole warm-up, and never stops a
    song that isn't its own.
12. A moment with no build-up never takes another's build-up out of force.
13. Straight after a tick that preloads the next moment's song, that moment is never reported as due later
    than the preload starts.

## Other rules
**Songs**
- Songs are known by their ids alone, so each version of one has to be banned or reserved.
- A tick may be any amount late and still blend. The song that it starts follows the tempo of the one that
  it finds over, however long ago that ended.
- There's no tempo to follow after a speech or a silence, however short, or after a song that was cut for
  being banned, reserved or put off.

**Requests**
- A repeat is the same guest asking for the same song before it has played. Different guests do add
  weight, but only among their own group's songs.
- A song is suitable if it may play, follows the last song's tempo, and doesn't spoil the coming moment.
  Tempo holds a group back for one song at most, and never for a song that breaks the tempo too.
- A group's song is the one that best fits the energy that's wanted, then one that blends, then the one
  nearest any tempo that's being aimed for, then the one with the most guests, then the oldest request.
- When no song is ready, the filler that fits best plays, even if it's too long. But requests that may
  play, are short enough for the next moment and have more energy than that filler go before it, at any
  tempo. Of the groups that have one, that with the fewest seconds goes, and its song is chosen among those
  as usual. With no filler, any request that may play will do.
- A song that plays in a passed-over group's place aims for that group's tempo.
- Groups with equal seconds go in the order that they were named. Equal fillers go in catalog order.
- The tempo has cost a group a turn if it had songs ready, none of them followed the tempo, and the turn
  went to a filler or to a group with at least as many seconds.
- A song that two groups want plays once, and only the group whose turn it was is charged.
- Fillers and moments are charged to nobody. A group that starts asking late has had no seconds, so it
  goes first until it has caught up.
- A request for a song that's banned, reserved, skipped or played within the hour is refused, with the
  first of those reasons, and isn't remembered.
- A skipped song is refused as already played from the skip on, and for the whole party, even once a new
  moment has played it. A moment's song is still reserved until the tick after its skip, and refused as that.
- A request or a plan that names a banned id is refused as banned, even if the catalog doesn't have it.
  Only the first fault is given: a request's guest comes before its song, and a plan's name before its
  songs, which go in order.
- A ban doesn't put a song in the catalog, or stop it from being added.
- A skip has to name the song that's playing.

**Asking again**
- A song that has played, whether for a group, as a filler or in a moment, can be requested again after an
  hour. That's 3600 seconds from the tick that found it over to the last tick before the request.
- It never comes back by itself or as a filler. A moment can reserve it at any time.
- Once a song counts as played, every group's requests for it are used up, even those made while it was
  playing. The same guests may ask again, and those are new requests.
- It then waits like any other requested song, from the new request on, and its group is charged as usual.
- Each playing that counts as played begins another hour. One that's cut or stopped too soon doesn't.

**The floor**
- An empty floor prefers an energy of 4 or 5, and a packed one 3 or less. A build-up overrides both.

**Moments**
- Moments start by the clock, and a cue brings one forward. To wait for a cue, hold the moment. The
  *next* moment is always one that isn't held.
- A moment starts at the first change of song from its time on. An ordinary song is stopped once it has
  held a moment up for 2 minutes. A filler takes that risk before a request that's too long does.
- A moment's songs play one after another, and only the family puts another moment between them.
- Moments that were cued or have begun go first, the latest cue first. The rest go by their times, and
  then in the order that they were planned. A moment that's moved counts as neither cued nor begun.
- In each third of a build-up the preferred energy rises a step, ending at that of the moment's first
  song, and the tempo aims for that song's. A song that's more than one step too calm isn't ready.
- Every moment's build-up is in force from its length before the moment is due until it's due, whichever
  moment is next.
- Of the build-ups in force, only one counts. It's that of the moment with the earliest time, leaving
  warm-ups aside, or in a tie the one planned first. Whichever counts, a song that's too long for the next
  moment isn't ready.
- If every song that's left is too calm for the build-up or too long for the next moment, the mixer
  settles for less, so a lively one can play, and be stopped when the next moment is 2 minutes late.
- A song can be reserved only once at a time. Banning it takes it out of its moment, and calling the
  moment off makes it an ordinary song.

**Holding a moment**
- A held moment keeps its songs reserved and never starts, even in a silence. Others go past it at their
  own times, and it makes no song count as too long.
- Holding a moment that was cued or has begun puts off what's left of it, and it then counts as neither.
  It keeps its time, which after a cue is that of the last tick before the cue. Its song is cut if the
  moment is still held at the next tick.
- A cue ends a hold, and a move keeps it. It also ends with its moment, so a new one of the same name
  isn't held.
- Lifting a hold lets the moment go by the clock. If its time is before the last tick, it takes that
  tick's time, so the song that's playing still gets its 2 minutes.
- Holding or lifting an unknown moment is refused as unknown. Holding one that's held, or lifting one
  that isn't, is accepted and changes nothing.
- A held moment is due when any other would be, warm-up included. Its build-up leads to that time, and
  then stays at its last step for songs that start less than 10 minutes after it. If a move or a speech
  makes it due later, the build-up follows, even one that had run out. With no build-up, it has no effect
  on the choice.
- The list of held moments goes by their times, leaving warm-ups aside, and then in the order that they
  were planned. It gives each one's due time and first song. It shows a hold, cue, lift, move,
  cancellation or ban at once, and a skip, a speech or the end of a song from the next tick. A plan that
  takes a skipped song shows at once too.

**Stopping a song**
- A cue stops any other song at the next tick. So does a speech, and a cue waits for a speech to end.
- A song that a speech or a moment stops before halfway can play again from its start, and keeps its
  requests or its reservation.
- A skipped song doesn't come back, even by request. The next tick counts it as played, whatever else was
  reported and in whichever order. It then leaves the moment that it was playing for, and a moment with no
  song left is over. If a newly planned moment reserves it, before or after that tick, it plays for that
  moment.
- Until that tick, the song's old moment can still be cued, moved or called off, and keeps its name. But
  a plan that names the skipped song takes it out of that moment at once.
- A song that's banned, reserved or put off while it's playing is cut at the next tick, with no blend.
  It doesn't count as played, unless it was skipped or that tick finds that it has reached its end.
- A song that a tick finds at or past its end counts as played, whatever was reported since the tick
  before. It leaves the moment that it was playing for, and a moment with no song left is over, even if it
  was just held or moved. A newly planned moment that reserved the song keeps it.

**After a speech**
- A speech of 60 seconds or more earns a warm-up. A moment waits until 4 minutes after it, or for the
  length of its build-up if that's less, unless it was cued or had begun, or no ordinary song is left.
  Later moments keep their order, and their times if they can.
- A shorter speech stops the music, but starts no warm-up, and leaves an earlier one as it was.
- A speech lasts from the first tick that finds it going on to the first that finds it over. Each is
  measured alone, but two with no tick between them are one. While one is going on, the preload and
  `next_moment` go by its length up to the last tick.
- When no other ordinary song is left that may start, the warm-up that `next_moment` reports ends with the
  song that's playing, or at the last tick if none is, where that's sooner. It never reports a moment as due
  before its own time. A song that a report will stop counts as playing to its end until the next tick.
- That shortens only the report. The choice of songs and the list of held moments go by the whole warm-up.
