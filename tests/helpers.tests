import /mixer { Mixer, Plan }
import /src/party { Reason, Transition }
import /src/songs { Energy, Length, Seconds, Song, Tempo }

pub fn song(id: Str, tempo: Tempo = 120, length: Length = 200, energy: Energy = 3) -> Song {
  Song { id, tempo, length, energy }
}

// A party of two grandparents, one parent and three classmates.
pub fn mixer_with(catalog: [Song]) -> Mixer {
  var mixer = Mixer.new(["grandparents", "parents", "classmates"])
  for guest in ["bubbie", "zaidy"] { mixer.add_guest(guest, "grandparents") }
  mixer.add_guest("mom", "parents")
  for guest in ["ari", "noa", "eli"] { mixer.add_guest(guest, "classmates") }
  for entry in catalog { mixer.add_song(entry) }
  mixer
}

// Three ordinary songs, and two for a hora that isn't planned yet.
pub fn small_party() -> Mixer { mixer_with(["a", "b", "c", "h1", "h2"].map(id => song(id))) }

// The small party, once its hora is planned with a build-up of 15 minutes.
pub fn small_party_with_hora(at: Seconds) -> Mixer {
  var mixer = small_party()
  mixer.plan_moment(Plan { name: "hora", songs: ["h1", "h2"], at, build_up: 900 })
  mixer
}

// Ticks, and returns the id of the song that's then playing, or "silence". If it's given a reason
// or a transition, it expects a track that has it.
pub fn heard(
  edit mixer: Mixer,
  now: Seconds,
  reason: Reason? = none,
  transition: Transition? = none,
) -> Text {
  playing = mixer.tick(now).playing
  if reason is not none { expect playing?.reason == reason }
  if transition is not none { expect playing?.transition == transition }
  playing?.song.id else "silence"
}

// The seconds that the grandparents, the parents and the classmates have had.
pub fn seconds_played(mixer: Mixer) -> List<Seconds> {
  mixer.shares().map(share => share.seconds_played)
}
