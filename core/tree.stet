// A shape that has been checked, as a list of nodes. An array has one child, which stands for all
// of its elements, so a node may have many instances in one record.

import ../shapes { Content, Field, Grouping, Shape }

// The part of a shape at `path` doesn't describe a C type. The whole record's path is empty.
pub data BadShape { path: Text, flaw: Flaw }

pub table Flaw  | words: Str {
  empty         | "has no bytes"
  bad_name      | "has a name that's empty or contains one of . [ ]"
  repeated_name | "is declared twice"
  bad_alignment | "has an alignment that isn't a power of two, or doesn't divide its size"
  too_large     | "is larger than memory can be"
}

BadShape is Shown {
  fn text(self) -> Text {
    "{if @path.is_empty() { "the record" } else { @path }} {@flaw.words}"
  }
}

// No list of bytes is longer than this.
pub const max_size = 1 << 56

pub const root = 0

pub type Kind = scalar(Content) | array(Int) | group(Grouping)

pub data Node {
  kind: Kind = :group(:record),
  // This is empty for the root and for an array's element.
  name: Text = "",
  parent: Int? = none,
  children: List<Int> = [],
  // Only a scalar's size is given, and the others are measured.
  scalar_size: Int = 0,
  // The node's size is a multiple of `alignment`, and its offset is one of `start_alignment`. The
  // two differ if the field is packed or has an alignment of its own.
  alignment: Int = 1,
  start_alignment: Int = 1,
  is_untrusted: Bool = false,
  is_sensitive: Bool = false,
}

// A parent comes before its children, and siblings are in the order that they were declared.
pub type Tree { pub readonly nodes: List<Node> }

pub fn Tree.new(shape: Shape) -> Tree fails BadShape {
  var tree = Tree { nodes: [] }
  _ = tree.add(shape, Node {})
  tree
}

// Adds a shape and all that's in it. `context` has what the node gets from its field and parent.
fn Tree.add(edit self, shape: Shape, take context: Node) -> Int fails BadShape {
  id = @nodes.size
  @nodes.push(context)
  match shape {
    :scalar(scalar) => {
      if scalar.size < 1 { fail @bad(id, :empty) }
      if not scalar.alignment.is_power_of_two() or scalar.size % scalar.alignment != 0 {
        fail @bad(id, :bad_alignment)
      }

      @nodes[id].kind = :scalar(scalar.content)
      @nodes[id].scalar_size = scalar.size
      @nodes[id].alignment = scalar.alignment
    }
    :array(element, count) => {
      if count < 1 { fail @bad(id, :empty) }
      @nodes[id].kind = :array(count)
      child = @add(element, @context_inside(id))
      @adopt(id, child, @nodes[child].alignment)
    }
    :group(grouping, fields) => {
      if fields.is_empty() { fail @bad(id, :empty) }
      @nodes[id].kind = :group(grouping)
      @add_fields(id, fields, grouping is :packed)
    }
  }

  id
}

fn Tree.add_fields(edit self, id: Int, fields: [Field], is_packed: Bool) fails BadShape {
  var names = Set<Text>()
  for field in fields {
    var context = @context_inside(id)
    context.name = field.name
    context.is_untrusted |= field.is_untrusted
    context.is_sensitive |= field.is_sensitive
    child = @add(field.shape, context)

    if field.name.is_empty() or field.name.find_in(path_marks) is not none {
      fail @bad(child, :bad_name)
    }

    if names.has(field.name) { fail @bad(child, :repeated_name) }
    names.add(field.name)
    if not field.min_alignment.is_power_of_two() { fail @bad(child, :bad_alignment) }
    natural_alignment = if is_packed { 1 } else { @nodes[child].alignment }
    @adopt(id, child, max(natural_alignment, field.min_alignment))
  }
}

pub const path_marks = ascii_set(".[]")

fn Tree.context_inside(self, id: Int) -> Node {
  Node { parent: id, is_untrusted: @nodes[id].is_untrusted, is_sensitive: @nodes[id].is_sensitive }
}

fn Tree.adopt(edit self, id: Int, child: Int, start_alignment: Int) {
  @nodes[child].start_alignment = start_alignment
  @nodes[id].children.push(child)
  @nodes[id].alignment = max(@nodes[id].alignment, start_alignment)
}

pub fn Tree.bad(self, id: Int, flaw: Flaw) -> BadShape { BadShape { path: @path(id), flaw } }

// The outermost union or fixed record around a node. Nothing inside one may move.
pub fn Tree.rigid_ancestor(self, id: Int) -> Int? {
  var found: Int? = none, inner = id
  while @nodes[inner].parent is some(parent) {
    if @nodes[parent].kind is :group(grouping) and grouping is not :record { found = parent }
    inner = parent
  }

  found
}

// The path of all of a node's instances, such as "items[].name".
// allow(may-not-terminate): Each call goes one level up the tree.
pub fn Tree.path(self, id: Int) -> Text {
  parent = @nodes[id].parent else return ""
  if @nodes[parent].kind is :array(_) { return "{@path(parent)}[]" }
  join_path(@path(parent), @nodes[id].name)
}

pub fn join_path(outer: Str, name: Str) -> Text {
  if outer.is_empty() { name } else { "{outer}.{name}" }
}
