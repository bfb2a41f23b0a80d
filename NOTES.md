# Notes

## Open questions
- **Do two guests who ask for one song repeat a request?** We took a repeat to be the same guest
  asking for the same song. Different guests do add weight, but only among their own group's songs.
- **Does a moment wait for the family's cue?** We start it by the clock, and a cue only brings it
  forward. To wait for a cue, plan it for a time that won't come.
- **What makes a song suitable?** We took it to mean that it may play, follows the last song's tempo,
  and doesn't spoil the coming moment. Tempo alone could then shut a group out, so it holds a group
  back for one song at most.
- **Is a remix the same song?** The mixer knows only ids, so each version has to be banned or reserved.

## Rules that must always hold
1. A song that the family banned never plays.
2. A song that's reserved for a special moment never plays early.
3. Asking for a song again gets it no sooner.
4. When several groups have a suitable song waiting, the one with the fewest seconds played goes next.
5. The classmates' tempo can't keep the grandparents' songs off the floor.
6. No music plays over a speech.
7. Otherwise the music never stops while there's a song that may play.
