// Describes a record as C would declare it. The sizes here are those of a 64-bit target. For any
// other, or for a type that's missing, make a `scalar` of your own.

pub module

// What a scalar holds, which decides how likely an array of them is to overrun, and how much it
// hurts to overwrite one.
pub type Content = text | bytes | number | pointer | code_pointer

pub type Shape =
  | scalar(Scalar)
  | array(Shape, Int)
  | group(Grouping, List<Field>)
  | tagged(Int, List<Field>)

pub spec fn Shape.has_tags(self) -> Bool {
  match self {
    :scalar(_) => false
    :array(element, _) => element.has_tags()
    :group(_, fields) => any each in fields { each.shape.has_tags() }
    :tagged(_, _) => true
  }
}

pub data Scalar { content: Content, size: Int, alignment: Int }

pub type Grouping = record | fixed | packed | union

pub data Field {
  name: Text,
  shape: Shape,
  min_alignment: Int = 1,
  is_untrusted: Bool = false,
  is_sensitive: Bool = false,
  number: Int? = none,
}

pub const char: Shape = scalar(:text, 1, 1)
pub const byte: Shape = scalar(:bytes, 1, 1)
pub const int8: Shape = scalar(:number, 1, 1)
pub const int16: Shape = scalar(:number, 2, 2)
pub const int32: Shape = scalar(:number, 4, 4)
pub const int64: Shape = scalar(:number, 8, 8)
pub const float32: Shape = scalar(:number, 4, 4)
pub const float64: Shape = scalar(:number, 8, 8)
pub const pointer: Shape = scalar(:pointer, 8, 8)
pub const code_pointer: Shape = scalar(:code_pointer, 8, 8)

pub fn scalar(content: Content, size: Int, alignment: Int) -> Shape {
  :scalar(Scalar { content, size, alignment })
}

pub fn array(take element: Shape, count: Int) -> Shape { :array(element, count) }

// A struct whose fields may be moved apart to make room for guards.
pub fn record(take fields: List<Field>) -> Shape { :group(:record, fields) }

// A struct that other code relies on, so nothing in it may move. Its padding is still used.
pub fn fixed(take fields: List<Field>) -> Shape { :group(:fixed, fields) }

// A fixed struct that has no padding between its fields, like one with `__attribute__((packed))`.
pub fn packed(take fields: List<Field>) -> Shape { :group(:packed, fields) }

// Nothing in a union moves, so what's written through one member can be read through another.
pub fn union(take members: List<Field>) -> Shape { :group(:union, members) }

// A tag of 1, 2 or 4 bytes, and then a union whose guards follow its active member. The tag holds
// that member's number, little-endian. A member that isn't `numbered` has one more than the member
// before it, or 0 if it's the first.
pub fn tagged_union(tag_size: Int, take members: List<Field>) -> Shape {
  :tagged(tag_size, members)
}

pub fn field(take name: Text, take shape: Shape) -> Field { Field { name, shape } }

// Marks a field that's filled from outside input, which makes its arrays likelier to overrun.
pub fn Field.untrusted(take self) -> Field { Field { ..self, is_untrusted: true } }

// Marks a field that it would be especially harmful to overwrite, such as a length or a permission.
pub fn Field.sensitive(take self) -> Field { Field { ..self, is_sensitive: true } }

// Raises a field's alignment, as C's `alignas` does.
pub fn Field.aligned(take self, alignment: Int) -> Field {
  Field { ..self, min_alignment: alignment }
}

// Gives a member of a tagged union its number, from 0 to the largest that the tag holds.
pub fn Field.numbered(take self, number: Int) -> Field { Field { ..self, number } }
