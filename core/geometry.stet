// Works out where each node of a tree lies, by C's rules and any clearances that are asked for.

import ./tree { BadShape, Tree, max_size, root }

pub data Extent {
  // From the start of the node's parent.
  offset: Int = 0,
  size: Int = 0,
  // How many bytes after the node have to stay free.
  clearance: Int = 0,
  // How far from the node's start the next data may begin. A clearance at the end of a nested
  // record adds to that record's reach and not to its size, so padding outside it can do the job.
  reach: Int = 0,
}

// An extent for each node of a tree.
pub type Geometry { pub readonly extents: List<Extent> }

// The layout that a C compiler would give.
pub fn Geometry.plain(tree: Tree) -> Geometry fails BadShape {
  var geometry = Geometry { extents: List.filled(tree.nodes.size, Extent {}) }
  for id in reverse 0..tree.nodes.size {
    if not geometry.measure(tree, id) { fail tree.bad(id, :too_large) }
  }

  geometry
}

// The size of the whole record, with any clearance that follows its last field.
pub fn Geometry.record_size(self, tree: Tree) -> Int {
  align_up(@extents[root].reach, tree.nodes[root].alignment)
}

// Keeps `clearance` bytes free after every instance of a node, if the record then fits its budget.
// Otherwise it changes nothing, and returns false.
pub fn Geometry.try_to_clear(edit self, tree: Tree, id: Int, clearance: Int, budget: Int) -> Bool {
  claim if result {
    @record_size(tree) <= max(budget, (old self).record_size(tree))
  } else {
    self == old self
  }

  if clearance <= @extents[id].clearance { return true }

  var trial = copy self
  trial.extents[id].clearance = clearance
  if not trial.measure_outward(tree, id) or trial.record_size(tree) > budget { return false }
  self = trial
  true
}

fn Geometry.measure_outward(edit self, tree: Tree, id: Int) -> Bool {
  var inner = id
  while @measure(tree, inner) { inner = tree.nodes[inner].parent else return true }
  false
}

// Places a node's children, which have been measured already, and sets the node's size and reach.
// Returns false if it's too large.
fn Geometry.measure(edit self, tree: Tree, id: Int) -> Bool {
  node = tree.nodes[id]
  var end = 0, reach = 0
  match node.kind {
    :scalar(_) => end = node.scalar_size
    // A lone element has no neighbor, so what follows the array can serve as its clearance.
    :array(1) | :group(:union) => for child in node.children {
      end = max(end, @extents[child].size)
      reach = max(reach, @extents[child].reach)
    }
    :array(count) => {
      stride = align_up(@extents[node.children[0]].reach, node.alignment)
      end = stride.checked_mul(count) else return false
    }
    :group(_) => for child in node.children {
      edit extent = @extents[child]
      extent.offset = align_up(reach, tree.nodes[child].start_alignment)
      end = extent.offset + extent.size
      reach = extent.offset + extent.reach
      if reach > max_size { return false }
    }
  }

  if end > max_size { return false }
  edit measured = @extents[id]
  measured.size = align_up(end, node.alignment)
  measured.reach = max(reach, measured.size + measured.clearance)
  measured.reach <= max_size
}

// Where a node's instances lie in the record. There's one for each element of the arrays around it.
pub type Instances { first: Int, size: Int, repeats: List<Repeat>, pub readonly count: Int }

data Repeat { count: Int, stride: Int }

pub fn Geometry.instances(self, tree: Tree, id: Int) -> Instances {
  var found = Instances { first: 0, size: @extents[id].size, repeats: [], count: 1 }, inner = id
  while tree.nodes[inner].parent is some(parent) {
    found.first += @extents[inner].offset
    if tree.nodes[parent].kind is :array(count) {
      found.repeats.push(Repeat { count, stride: @extents[parent].size / count })
      found.count *= count
    }

    inner = parent
  }

  found
}

// The offset just past an instance. They're numbered from 0, in order of their offsets.
pub fn Instances.end(self, number: Int) -> Int {
  var end = @first + @size, rest = number
  for repeat in @repeats {
    end += rest % repeat.count * repeat.stride
    rest /= repeat.count
  }

  end
}

fn align_up(offset: Int, alignment: Int) -> Int { (offset + alignment - 1) & ~(alignment - 1) }
