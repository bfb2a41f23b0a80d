// What the tests share.

import /mixer { Held, Mixer, Plan }
import /src/party { Reason, Transition }
import /src/songs { Energy, Length, Seconds, Song, Tempo }

pub fn song(id: Str, tempo: Tempo = 120, length: Length = 200, energy: Energy = 3) -> Song {
  Song { id, tempo, length, energy }
}

// A party of two grandparents, one parent and three classmates.
pub fn mixer_with(catalog: [Song]) -> Mixer {
  var mixer = Mixer.new(["grandparents", "parents", "classmates"])
  for guest in ["bubbie", "zaidy"] { mixer.add_guest(guest, "grandparents") }
  mixer.add_guest("mom", "parents")
  for guest in ["ari", "noa", "eli"] { mixer.add_guest(guest, "classmates") }
  for entry in catalog { mixer.add_song(entry) }
  mixer
}

pub fn plain_songs(ids: [Text]) -> List<Song> { ids.map(id => song(id)) }

// A party whose hora is planned. The hora's songs head the catalog, last one first, so that going
// by the catalog's order would play them too early, or the wrong way round.
pub fn hora_at(
  at: Seconds,
  build_up: Seconds = 0,
  hora: [Song] = plain_songs(["h1", "h2"]),
  others: [Song] = plain_songs(["a", "b", "c"]),
) -> Mixer {
  var mixer = mixer_with(hora.reversed() + others)
  mixer.plan_moment(Plan { name: "hora", songs: hora.map(entry => entry.id), at, build_up })
  mixer
}

// Ticks, and returns the id of the song that's then playing, or "silence". If it's given a reason
// or a transition, it expects a track that has it.
pub fn heard(
  edit mixer: Mixer,
  now: Seconds,
  reason: Reason? = none,
  transition: Transition? = none,
) -> Text {
  playing = mixer.tick(now).playing
  if reason is not none { expect playing?.reason == reason }
  if transition is not none { expect playing?.transition == transition }
  playing?.song.id else "silence"
}

// The seconds that the grandparents, the parents and the classmates have had.
pub fn seconds_played(mixer: Mixer) -> List<Seconds> {
  mixer.shares().map(share => share.seconds_played)
}

// The list of held moments when only the hora is held.
pub fn just_the_hora(due: Int, id: Str) -> List<Held> {
  [Held { name: "hora", due, song: song(id) }]
}
