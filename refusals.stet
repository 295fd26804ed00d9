// Why a call on a record with tagged unions did nothing.

pub type Refusal =
  // The place is in this member, such as "items[2].login", and another is active.
  | inactive(Text)
  // The tag at this offset of its memory names no member.
  | bad_tag(Int)
  // The tag at this offset of the value to be written names no member.
  | bad_tag_in_value(Int)
  // The guard byte at this offset of the memory is damaged, and would have become data.
  | damaged_guard(Int)
  | no_such_member(Text)
  | not_a_tagged_union

Refusal is Shown {
  fn text(self) -> Text {
    match self {
      :inactive(member) => "{member} isn't the active member"
      :bad_tag(offset) => "the tag at {offset} names no member"
      :bad_tag_in_value(offset) => "the tag at {offset} of the value names no member"
      :damaged_guard(offset) => "the guard at {offset} is damaged, and would become data"
      :no_such_member(name) => "the union has no member named {name}"
      :not_a_tagged_union => "the place isn't a tagged union"
    }
  }
}
