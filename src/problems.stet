// Why the mixer refused a call. A call that's refused changes nothing.
pub type Problem =
  | duplicate_song(Text)
  | unknown_song(Text)
  | not_playing(Text)
  | duplicate_group(Text)
  | unknown_group(Text)
  | duplicate_guest(Text)
  | unknown_guest(Text)
  | banned(Text)
  | already_played(Text)
  | reserved(Text)
  | duplicate_moment(Text)
  | unknown_moment(Text)
  | empty_moment(Text)
  | clock_went_back

Problem is Shown {
  fn text(self) -> Text {
    match self {
      :duplicate_song(id) => "the catalog already has {id}"
      :unknown_song(id) => "the catalog doesn't have {id}"
      :not_playing(id) => "{id} isn't playing"
      :duplicate_group(name) => "there's already a group called {name}"
      :unknown_group(name) => "there's no group called {name}"
      :duplicate_guest(name) => "{name} is already on the guest list"
      :unknown_guest(name) => "{name} isn't on the guest list"
      :banned(id) => "the family banned {id}"
      :already_played(id) => "{id} has already played"
      :reserved(id) => "{id} is reserved for a special moment"
      :duplicate_moment(name) => "{name} is already planned"
      :unknown_moment(name) => "{name} isn't planned, or is over"
      :empty_moment(name) => "{name} has no songs"
      :clock_went_back => "that time is earlier than the last tick"
    }
  }
}
