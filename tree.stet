// A shape that has been checked, as a list of nodes. An array has one child, which stands for all
// of its elements, so a node may have many instances in one record.

import ./numbering { Numbering }
import ./shapes { Content, Field, Grouping, Shape }

// The part of a shape at `path` doesn't describe a C type. The whole record's path is empty.
pub data BadShape { path: Text, flaw: Flaw }

pub table Flaw     | words: Str {
  empty            | "has no bytes"
  bad_name         | "has a name that's empty or contains one of . [ ]"
  repeated_name    | "is declared twice"
  bad_alignment    | "has an alignment that isn't a power of two, or doesn't divide its size"
  too_large        | "is larger than memory can be"
  bad_tag_size     | "has a tag that isn't 1, 2 or 4 bytes"
  tag_too_small    | "has more members than its tag can name"
  tagged_in_union  | "is a tagged union inside a plain one"
  negative_number  | "has a negative number"
  number_too_large | "has a number that's too large for its tag"
  repeated_number  | "has the same number as an earlier member"
  stray_number     | "has a number, but isn't a member of a tagged union"
  nameless_field   | "has a field whose name is empty"
}

BadShape is Shown {
  fn text(self) -> Text {
    "{if @path.is_empty() { "the record" } else { @path }} {@flaw.words}"
  }
}

// No list of bytes is longer than this.
pub const max_size = 1 << 56

pub const root = 0

pub type Kind = scalar(Content) | array(Int) | group(Grouping) | tagged(TaggedUnion)

// A tagged union is laid out as a record of its two children, which no path names. `tag` is a
// scalar, and `body` is a union whose children are the members.
pub data TaggedUnion { tag: Int, body: Int, numbering: Frozen<Numbering> }

pub data Node {
  kind: Kind = :group(:record),
  // This is empty for the root, an array's element, and a tagged union's tag and body.
  name: Text = "",
  parent: Int? = none,
  children: List<Int> = [],
  // Only a scalar's size is given, and the others are measured.
  scalar_size: Int = 0,
  // The node's size is a multiple of `alignment`, and its offset is one of `start_alignment`. The
  // two differ if the field is packed or has an alignment of its own.
  alignment: Int = 1,
  start_alignment: Int = 1,
  is_untrusted: Bool = false,
  is_sensitive: Bool = false,
  // Whether it's the body of a tagged union.
  is_switched: Bool = false,
  is_in_plain_union: Bool = false,
  // Whether it's a tagged union or its body, or has one inside it.
  holds_tags: Bool = false,
}

pub fn Node.is_plain_union(self) -> Bool { @kind is :group(:union) and not @is_switched }

// A parent comes before its children, and siblings are in the order that they were declared.
pub type Tree { pub readonly nodes: List<Node> }
  claim @nodes.size > 0 and @nodes[root].parent is none
  claim every id in 0..@nodes.size { is_complete(@nodes, id) }
  claim every id in 1..@nodes.size { @nodes[id].parent is some(parent) and 0 <= parent < id }

// Whether a node has all that its kind calls for, and its children point back to it.
pub spec fn is_complete(nodes: [Node], id: Int) -> Bool {
  require 0 <= id < nodes.size

  node = nodes[id]
  children = node.children
  has_contents = match node.kind {
    :scalar(_) => node.scalar_size > 0 and children.is_empty()
    :array(count) => count > 0 and children.size == 1
    :group(_) => children.size > 0
    :tagged(union) => node.holds_tags
      and children.size == 2
      and children[0] == union.tag
      and children[1] == union.body
  }

  has_contents
    and node.alignment.is_power_of_two()
    and node.start_alignment.is_power_of_two()
    and (if node.kind is :scalar(_) { node.scalar_size % node.alignment == 0 })
    and every child in children { id < child < nodes.size and nodes[child].parent == id }
    and (if node.is_switched { node.holds_tags })
    and every child in children {
      if nodes[child].holds_tags { node.holds_tags }
    }
    and every i in 0..children.size {
      every j in 0..i { children[j] < children[i] }
    }
}

pub fn Tree.new(shape: Shape) -> Tree fails BadShape {
  claim if succeeds { result.nodes[root].holds_tags == shape.has_tags() }

  var draft = Draft { nodes: [] }
  _ = draft.add(shape, Node {})
  Tree { nodes: draft.nodes }
}

// A tree whose latest nodes may still be waiting for their children.
type Draft { nodes: List<Node> }

// Whether the nodes from `first` on are complete, and those after it hang from one of them.
spec fn is_subtree(nodes: [Node], first: Int) -> Bool {
  0 <= first < nodes.size
    and every id in first..nodes.size { is_complete(nodes, id) }
    and every id in first + 1..nodes.size { nodes[id].parent is some(parent) and 0 <= parent < id }
}

// Adds a shape and all that's in it. `context` has what the node gets from its field and parent.
fn Draft.add(edit self, shape: Shape, take context: Node) -> Int fails BadShape {
  proved require context.children.is_empty(), context.alignment == 1, context.start_alignment == 1
  proved require not context.is_switched, not context.holds_tags
  claim if succeeds {
    result == old @nodes.size
      and is_subtree(@nodes, result)
      and @nodes[result].parent == context.parent
      and @nodes[result].holds_tags == shape.has_tags()
      and every id in 0..result { @nodes[id] == (old @nodes)[id] }
  }

  id = @nodes.size
  @nodes.push(context)
  match shape {
    :scalar(scalar) => {
      if scalar.size < 1 { fail @bad(id, :empty) }
      if not scalar.alignment.is_power_of_two() or scalar.size % scalar.alignment != 0 {
        fail @bad(id, :bad_alignment)
      }

      @nodes[id].kind = :scalar(scalar.content)
      @nodes[id].scalar_size = scalar.size
      @nodes[id].alignment = scalar.alignment
    }
    :array(element, count) => {
      if count < 1 { fail @bad(id, :empty) }
      @nodes[id].kind = :array(count)
      child = @add(element, @context_inside(id))
      @adopt(id, child, @nodes[child].alignment)
    }
    :group(grouping, fields) => {
      if fields.is_empty() { fail @bad(id, :empty) }
      @nodes[id].kind = :group(grouping)
      @add_fields(id, fields, grouping is :packed, each => if each.number is none {
        none
      } else {
        :stray_number
      })
    }
    :tagged(tag_size, members) => {
      if members.is_empty() { fail @bad(id, :empty) }
      if tag_size is not 1 | 2 | 4 { fail @bad(id, :bad_tag_size) }
      if members.size > 1 << (8 * tag_size) and members.all(member => member.number is none) {
        fail @bad(id, :tag_too_small)
      }

      if @nodes[id].is_in_plain_union { fail @bad(id, :tagged_in_union) }
      @add_tag_and_members(id, tag_size, members)
    }
  }

  id
}

// Adds a group's fields. `check_number` is called on each in turn, before anything inside it is
// looked at, and says what's wrong with its number.
fn Draft.add_fields(
  edit self,
  id: Int,
  fields: [Field],
  is_packed: Bool,
  check_number: fn(Field) -> Flaw?,
) fails BadShape {
  proved require id == @nodes.size - 1, id >= 0, fields.size > 0
  proved require @nodes[id].kind is :group(_), @nodes[id].children.is_empty()
  proved require @nodes[id].alignment == 1, @nodes[id].start_alignment == 1
  proved require if @nodes[id].is_switched { @nodes[id].holds_tags }
  claim if succeeds {
    is_subtree(@nodes, id)
      and @nodes[id].parent == (old @nodes)[id].parent
      and @nodes[id].holds_tags
        == ((old @nodes)[id].holds_tags or any each in fields { each.shape.has_tags() })
      and every other in 0..id { @nodes[other] == (old @nodes)[other] }
  }

  var names = Set<Text>()
  for index, field in fields {
    invariant if index == 0 { @nodes == old @nodes } else { is_subtree(@nodes, id) }
    invariant @nodes[id].kind is :group(_), @nodes[id].parent == (old @nodes)[id].parent
    invariant @nodes[id].holds_tags
      == ((old @nodes)[id].holds_tags or any each in fields[..index] { each.shape.has_tags() })

    // This comes first, since such a field has no path to give for any other flaw.
    if field.name.is_empty() { fail @bad(id, :nameless_field) }
    if check_number(field) is some(flaw) {
      fail BadShape { path: join_path(path_of(@nodes, id), field.name), flaw }
    }

    var context = @context_inside(id)
    context.name = field.name
    context.is_untrusted |= field.is_untrusted
    context.is_sensitive |= field.is_sensitive
    child = @add(field.shape, context)

    if field.name.find_in(path_marks) is not none { fail @bad(child, :bad_name) }
    if names.has(field.name) { fail @bad(child, :repeated_name) }
    names.add(field.name)
    if not field.min_alignment.is_power_of_two() { fail @bad(child, :bad_alignment) }
    natural_alignment = if is_packed { 1 } else { @nodes[child].alignment }
    @adopt(id, child, max(natural_alignment, field.min_alignment))
  }
}

fn Draft.add_tag_and_members(edit self, id: Int, tag_size: Int, members: [Field]) fails BadShape {
  proved require id == @nodes.size - 1, id >= 0, members.size > 0, tag_size is 1 | 2 | 4
  proved require @nodes[id].children.is_empty()
  proved require @nodes[id].alignment == 1, @nodes[id].start_alignment == 1
  claim if succeeds {
    is_subtree(@nodes, id)
      and @nodes[id].parent == (old @nodes)[id].parent
      and @nodes[id].holds_tags
      and every other in 0..id { @nodes[other] == (old @nodes)[other] }
  }

  @nodes[id].holds_tags = true
  inside = @context_inside(id)
  (tag, body) = (id + 1, id + 2)
  @nodes.push(Node {
    ..inside,
    kind: :scalar(:number),
    scalar_size: tag_size,
    alignment: tag_size,
    is_sensitive: true,
  })

  @nodes.push(Node { ..inside, kind: :group(:union), is_switched: true, holds_tags: true })
  var numbering = Numbering(tag_size)
  @add_fields(body, members, is_packed: false, check_number: member => numbering.add(member.number))
  @nodes[id].kind = :tagged(TaggedUnion { tag, body, numbering: Frozen.of(numbering) })
  @adopt(id, tag, tag_size)
  @adopt(id, body, @nodes[body].alignment)
  prove is_complete(@nodes, id)
}

pub const path_marks = ascii_set(".[]")

fn Draft.context_inside(self, id: Int) -> Node {
  node = @nodes[id]
  Node {
    parent: id,
    is_untrusted: node.is_untrusted,
    is_sensitive: node.is_sensitive,
    is_in_plain_union: node.is_in_plain_union or node.is_plain_union(),
  }
}

fn Draft.adopt(edit self, id: Int, child: Int, start_alignment: Int) {
  @nodes[child].start_alignment = start_alignment
  @nodes[id].children.push(child)
  @nodes[id].holds_tags |= @nodes[child].holds_tags
  @nodes[id].alignment = max(@nodes[id].alignment, start_alignment)
}

fn Draft.bad(self, id: Int, flaw: Flaw) -> BadShape { BadShape { path: path_of(@nodes, id), flaw } }

pub fn Tree.bad(self, id: Int, flaw: Flaw) -> BadShape { BadShape { path: @path(id), flaw } }

// The outermost plain union or fixed record around a node. Nothing inside one may move.
pub fn Tree.rigid_ancestor(self, id: Int) -> Int? {
  var found: Int? = none, inner = id
  while @nodes[inner].parent is some(parent) {
    node = @nodes[parent]
    if node.is_plain_union() or node.kind is :group(:fixed | :packed) { found = parent }
    inner = parent
  }

  found
}

// The tagged union whose tag is at the very start of the record, which has to have one there.
pub fn Tree.leading_tagged_union(self) -> Int {
  var id = root
  while @nodes[id].kind is not :tagged(_) { id = @nodes[id].children[0] }
  id
}

// The nodes of a tagged union's members, in their declared order.
pub inline fn Tree.members(self, union: TaggedUnion) -> [Int] { @nodes[union.body].children }

// A choice of members. For each tagged union's body, by its node, it may have the position of the
// active one. Any other union is taken as a plain one.
pub type Active = [Int?]

pub fn Tree.active_member(self, active: Active, id: Int) -> Int? {
  require 0 <= id < @nodes.size
  claim if result is some(member) { @nodes[id].children.has(member) }

  @nodes[id].children.get(try try active.get(id))
}

// Changes a choice so that the members around a node are active. Returns none if it isn't in any.
pub fn Tree.activate(self, others: Active, id: Int) -> List<Int?>? {
  var active: List<Int?>? = none, inner = id
  while @nodes[inner].parent is some(parent) {
    if @nodes[parent].is_switched {
      var changed = active.take() else copy others
      changed.grow_to(@nodes.size, none)
      changed[parent] = @nodes[parent].children.find(inner)
      active = changed
    }

    inner = parent
  }

  active
}

// The path of all of a node's instances, such as "items[].name".
pub fn Tree.path(self, id: Int) -> Text { path_of(@nodes, id) }

// allow(may-not-terminate): Each call goes one level up the tree.
fn path_of(nodes: [Node], id: Int) -> Text {
  parent = nodes[id].parent else return ""
  if nodes[parent].kind is :array(_) { return "{path_of(nodes, parent)}[]" }
  if nodes[id].name.is_empty() { return path_of(nodes, parent) }
  join_path(path_of(nodes, parent), nodes[id].name)
}

fn join_path(outer: Str, name: Str) -> Text {
  if outer.is_empty() { name } else { "{outer}.{name}" }
}
