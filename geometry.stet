// Works out where each node of a tree lies, by C's rules and any clearances that are asked for.

part lemmas/geometry

import ./tree { BadShape, Tree, max_size, root }

pub data Extent {
  // From the start of the node's parent.
  offset: Int = 0,
  size: Int = 0,
  // How many bytes after the node have to stay free.
  clearance: Int = 0,
  // How far from the node's start the next data may begin. A clearance at the end of a nested
  // record adds to that record's reach and not to its size, so padding outside it can do the job.
  reach: Int = 0,
}

pub fn Extent.end(self) -> Int { @offset + @size }

// An extent for each node of a tree.
pub type Geometry { pub readonly extents: List<Extent> }

// Whether every node of the tree is measured, and holds its children.
pub spec fn Geometry.lays_out(self, tree: Tree) -> Bool {
  @is_ready(tree) and every id in 0..tree.nodes.size { @is_measured(tree, id) }
}

// What's true even before anything is measured.
pub spec fn Geometry.is_ready(self, tree: Tree) -> Bool {
  @extents.size == tree.nodes.size and every id in 0..tree.nodes.size {
    0 <= @extents[id].clearance
      and if tree.nodes[id].parent is some(parent)
          and tree.nodes[parent].kind is :array(_) | :group(:union) {
            @extents[id].offset == 0
          }
  }
}

// Whether a node's children lie inside it. A record's fields are also aligned, and in order with
// no overlap.
pub spec fn Geometry.is_measured(self, tree: Tree, id: Int) -> Bool {
  require @extents.size == tree.nodes.size, 0 <= id < tree.nodes.size

  node = tree.nodes[id]
  children = node.children
  size = @extents[id].size
  0 < size <= @extents[id].reach <= max_size and match node.kind {
    :scalar(_) => size == node.scalar_size
    :array(count) => size % count == 0 and @extents[children[0]].size <= size / count
    :group(:union) => every child in children { @extents[child].size <= size }
    :group(_) | :tagged(_) => @are_placed(tree, children, size)
  }
}

pub spec fn Geometry.are_placed(self, tree: Tree, fields: [Int], size: Int) -> Bool {
  require @extents.size == tree.nodes.size, every id in fields { 0 <= id < tree.nodes.size }

  every i in 0..fields.size {
    extent = @extents[fields[i]]
    (if i == 0 { extent.offset == 0 } else { extent.offset > 0 })
      and extent.offset + extent.size <= size
      and extent.offset % tree.nodes[fields[i]].start_alignment == 0
      and every j in 0..i {
        @extents[fields[j]].offset + @extents[fields[j]].size <= extent.offset
      }
  }
}

// The layout that a C compiler would give.
pub fn Geometry.plain(tree: Tree) -> Geometry fails BadShape {
  claim if succeeds { result.lays_out(tree) }

  var geometry = Geometry { extents: List.filled(tree.nodes.size, Extent {}) }
  for id in reverse 0..tree.nodes.size {
    invariant every done in id..tree.nodes.size { geometry.is_measured(tree, done) }

    if not geometry.measure(tree, id) { fail tree.bad(id, :too_large) }
  }

  geometry
}

// The size of the whole record, with any clearance that follows its last field.
pub fn Geometry.record_size(self, tree: Tree) -> Int {
  claim if @lays_out(tree) { @extents[root].size <= result }

  align_up(@extents[root].reach, tree.nodes[root].alignment)
}

// Keeps `clearance` bytes free after every instance of a node, if the record then fits its budget.
// Otherwise it changes nothing, and returns false.
internal fn Geometry.try_to_clear(
  edit self,
  tree: Tree,
  id: Int,
  clearance: Int,
  budget: Int,
) -> Bool {
  proved require @lays_out(tree)
  claim @lays_out(tree)
  claim if result {
    @record_size(tree) <= max(budget, (old self).record_size(tree))
  } else {
    self == old self
  }

  if clearance <= @extents[id].clearance { return true }

  var trial = copy self
  trial.extents[id].clearance = clearance
  if not trial.measure_outward(tree, id) or trial.record_size(tree) > budget { return false }
  self = trial
  true
}

fn Geometry.measure_outward(edit self, tree: Tree, id: Int) -> Bool {
  proved require @lays_out(tree), 0 <= id < tree.nodes.size
  claim if result { @lays_out(tree) }

  var inner = id
  loop {
    invariant every other in 0..tree.nodes.size { other == inner or @is_measured(tree, other) }
    decreases inner

    if not @measure(tree, inner) { return false }
    inner = tree.nodes[inner].parent else return true
  }
}

// Places a node's children, which have been measured already, and sets the node's size and reach.
// Returns false if it's too large.
fn Geometry.measure(edit self, tree: Tree, id: Int) -> Bool {
  proved require @is_ready(tree), 0 <= id < tree.nodes.size
  proved require every child in tree.nodes[id].children { @is_measured(tree, child) }
  claim if result { @is_ready(tree) and @is_measured(tree, id) }
  claim if result {
    every other in 0..tree.nodes.size {
      if tree.nodes[id].parent != other and (old self).is_measured(tree, other) {
        @is_measured(tree, other)
      }
    }
  }

  claim if result and tree.nodes[id].parent is some(parent) {
    @extents[parent].size == (old @extents)[parent].size
      and @extents[parent].reach == (old @extents)[parent].reach
  }

  node = tree.nodes[id]
  var end = 0, reach = 0
  match node.kind {
    :scalar(_) => end = node.scalar_size
    // A lone element has no neighbor, so what follows the array can serve as its clearance.
    :array(1) | :group(:union) => for index, child in node.children {
      invariant every earlier in node.children[..index] { @extents[earlier].size <= end }
      invariant index == 0 or end > 0

      end = max(end, @extents[child].size)
      reach = max(reach, @extents[child].reach)
    }
    :array(count) => {
      stride = align_up(@extents[node.children[0]].reach, node.alignment)
      end = stride.checked_mul(count) else return false
      proof multiples_stay_aligned(stride, count, node.alignment)
    }
    :group(_) | :tagged(_) => for index, child in node.children {
      invariant @extents.size == tree.nodes.size,
        0 <= end <= reach,
        (index == 0) == (reach == 0),
        index == 0 or end > 0
      invariant @are_placed(tree, node.children[..index], end)
      invariant every other in 0..tree.nodes.size {
        was = (old @extents)[other]
        @extents[other] == Extent { ..was, offset: @extents[other].offset }
          and (tree.nodes[other].parent == id or @extents[other].offset == was.offset)
      }

      edit extent = @extents[child]
      extent.offset = align_up(reach, tree.nodes[child].start_alignment)
      end = extent.offset + extent.size
      reach = extent.offset + extent.reach
      if reach > max_size { return false }
    }
  }

  if end > max_size { return false }
  edit measured = @extents[id]
  measured.size = align_up(end, node.alignment)
  measured.reach = max(reach, measured.size + measured.clearance)
  measured.reach <= max_size
}

// A node has an instance for each element of the arrays around it.
pub spec fn instance_count(tree: Tree, id: Int) -> Int {
  require 0 <= id < tree.nodes.size
  decreases id
  claim result > 0

  parent = tree.nodes[id].parent else return 1
  instance_count(tree, parent) * if tree.nodes[parent].kind is :array(count) { count } else { 1 }
}

// Where one of a node's instances starts in the record.
pub spec fn Geometry.start_of(self, tree: Tree, id: Int, number: Int) -> Int {
  require @extents.size == tree.nodes.size, 0 <= id < tree.nodes.size
  decreases id

  parent = tree.nodes[id].parent else return 0
  @extents[id].offset
    + if tree.nodes[parent].kind is :array(count) {
      @start_of(tree, parent, number / count) + number % count * (@extents[parent].size / count)
    } else {
      @start_of(tree, parent, number)
    }
}

// Where a node's instances lie in the record.
pub type Instances { first: Int, size: Int, repeats: List<Repeat>, pub readonly count: Int }

data Repeat { count: Int, stride: Int } where count > 0

pub fn Geometry.instances(self, tree: Tree, id: Int) -> Instances {
  claim if @lays_out(tree) {
    result.count == instance_count(tree, id) and every number in 0..result.count {
      result.end_of(number) == @start_of(tree, id, number) + @extents[id].size
    }
  } by {
    prove every number in 0..result.count {
      @start_of(tree, id, number)
        == @first_start(tree, id) + shift_of(@repeats_of(tree, id), number)
    } by {
      start_is_shifted(self, tree, id, number)
    }
  }

  var found = Instances { first: 0, size: @extents[id].size, repeats: [], count: 1 }, inner = id
  while tree.nodes[inner].parent is some(parent) {
    invariant if @lays_out(tree) {
      0 <= inner < tree.nodes.size
        and found.first + @first_start(tree, inner) == @first_start(tree, id)
        and found.repeats + @repeats_of(tree, inner) == @repeats_of(tree, id)
        and found.count * instance_count(tree, inner) == instance_count(tree, id)
    }

    found.first += @extents[inner].offset
    if tree.nodes[parent].kind is :array(count) {
      found.repeats.push(Repeat { count, stride: @extents[parent].size / count })
      found.count *= count
    }

    inner = parent
  }

  found
}

pub spec fn Instances.end_of(self, number: Int) -> Int {
  @first + @size + shift_of(@repeats, number)
}

// The offset just past an instance. They're numbered from 0, in order of their offsets.
pub fn Instances.end(self, number: Int) -> Int {
  claim result == @end_of(number)

  var end = @first + @size, rest = number
  for repeat in @repeats {
    end += rest % repeat.count * repeat.stride
    rest /= repeat.count
  }

  end
}

fn align_up(offset: Int, alignment: Int) -> Int {
  claim if offset >= 0 and alignment.is_power_of_two() {
    offset <= result < offset + alignment and result % alignment == 0
  }

  (offset + alignment - 1) & ~(alignment - 1)
}
