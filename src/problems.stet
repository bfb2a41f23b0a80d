// Why the mixer refused a call. A call that's refused changes nothing.
pub type Problem = duplicate_song(Text) | clock_went_back

Problem is Shown {
  fn text(self) -> Text {
    match self {
      :duplicate_song(id) => "the catalog already has {id}"
      :clock_went_back => "that time is earlier than the last tick"
    }
  }
}
