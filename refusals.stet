// Why a call on a record with tagged unions did nothing.

pub type Refusal =
  // The tag at this offset of its memory names no member.
  | bad_tag(Int)
  // The guard byte at this offset of the memory is damaged, and would have become data.
  | damaged_guard(Int)

Refusal is Shown {
  fn text(self) -> Text {
    match self {
      :bad_tag(offset) => "the tag at {offset} names no member"
      :damaged_guard(offset) => "the guard at {offset} is damaged, and would become data"
    }
  }
}
