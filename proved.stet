// Rules about several calls of the mixer. Nothing runs this code, which is here to be proved.

import ./mixer { Mixer }
import ./src/songs { Seconds }

// If nothing is reported but the end of any speech, the preload is what plays at its time.
pub fn plays_its_preload(take mixer: Mixer, now: Seconds) -> Bool {
  claim result

  decks = mixer.tick(now) catch _ { return true }
  preload = decks.preload else return true
  mixer.end_speech()

  // If a silence comes first, so does the tick that begins it.
  end = if decks.playing is some(track) {
    Int(track.starts_at) + track.song.length
  } else {
    Int(now)
  }

  if end < preload.starts_at {
    _ = mixer.tick(Seconds(end)) catch _ { return false }
  }

  later = mixer.tick(preload.starts_at) catch _ { return false }
  later.playing == preload
}
