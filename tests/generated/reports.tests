// The songs, guests, moments and reports that a generated party is made of.

import /src/party { Crowding, Track }
import /src/songs { Seconds, Song }
import ../helpers { song }

// Few songs and moments, so that reports often concern the same one.
pub table Tune | tempo: u16 | length: u32 | energy: Int {
  pop          | 120        | 200         | 4
  rock         | 126        | 150         | 5
  disco        | 114        | 240         | 3
  ballad       | 62         | 180         | 1
  waltz        | 87         | 170         | 2
  swing        | 170        | 90          | 4
  medley       | 140        | 600         | 5
  jingle       | 100        | 1           | 3
  funk         | 108        | 120         | 4
  polka        | 130        | 121         | 3
  tango        | 66         | 200         | 2
  techno       | 135        | 300         | 5
  lullaby      | 94         | 60          | 1
  twist        | 120        | 200         | 4
}

pub table Guest | group: Str {
  bubbie        | "grandparents"
  zaidy         | "grandparents"
  mom           | "parents"
  ari           | "classmates"
  noa           | "classmates"
}

pub type Occasion = hora | cake | candles

pub type Report =
  | add(Tune)
  | request(Guest, Tune)
  | ban(Tune)
  | skip
  | floor(Crowding)
  | speech(Bool)
  | plan(Occasion, List<Tune>, Seconds, Seconds)
  | cue(Occasion)
  | move(Occasion, Seconds)
  | cancel(Occasion)
  | hold(Occasion)
  | lift(Occasion)

pub fn song_of(tune: Tune) -> Song { song(tune.name, tune.tempo, tune.length, tune.energy) }

pub fn tune_of(track: Track) -> Tune {
  Tune.from_name(track.song.id) else panic("not in the catalog")
}
