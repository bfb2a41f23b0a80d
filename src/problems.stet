// Why the mixer refused a call. A call that's refused changes nothing.
pub type Problem = duplicate_song(Text) | unknown_song(Text) | not_playing(Text) | clock_went_back

Problem is Shown {
  fn text(self) -> Text {
    match self {
      :duplicate_song(id) => "the catalog already has {id}"
      :unknown_song(id) => "the catalog doesn't have {id}"
      :not_playing(id) => "{id} isn't playing"
      :clock_went_back => "that time is earlier than the last tick"
    }
  }
}
