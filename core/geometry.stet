// Works out where each node of a tree lies, by C's rules.

import ./tree { BadShape, Tree, max_size }

// The offset is from the start of the node's parent.
pub data Extent { offset: Int = 0, size: Int = 0 }

// An extent for each node of a tree.
pub type Geometry { pub readonly extents: List<Extent> }

// The layout that a C compiler would give.
pub fn Geometry.plain(tree: Tree) -> Geometry fails BadShape {
  var geometry = Geometry { extents: List.filled(tree.nodes.size, Extent {}) }
  for id in reverse 0..tree.nodes.size {
    if not geometry.measure(tree, id) { fail tree.bad(id, :too_large) }
  }

  geometry
}

// Places a node's children, which have been measured already, and sets the node's size. Returns
// false if it's too large.
fn Geometry.measure(edit self, tree: Tree, id: Int) -> Bool {
  node = tree.nodes[id]
  var end = 0
  match node.kind {
    :scalar(_) => end = node.scalar_size
    :array(count) => end = @extents[node.children[0]].size.checked_mul(count) else return false
    :group(:union) => for child in node.children { end = max(end, @extents[child].size) }
    :group(_) => for child in node.children {
      edit extent = @extents[child]
      extent.offset = align_up(end, tree.nodes[child].start_alignment)
      end = extent.offset + extent.size
      if end > max_size { return false }
    }
  }

  if end > max_size { return false }
  @extents[id].size = align_up(end, node.alignment)
  @extents[id].size <= max_size
}

// Where a node's instances lie in the record. There's one for each element of the arrays around it.
pub type Instances { first: Int, size: Int, repeats: List<Repeat>, pub readonly count: Int }

data Repeat { count: Int, stride: Int }

pub fn Geometry.instances(self, tree: Tree, id: Int) -> Instances {
  var found = Instances { first: 0, size: @extents[id].size, repeats: [], count: 1 }, inner = id
  while tree.nodes[inner].parent is some(parent) {
    found.first += @extents[inner].offset
    if tree.nodes[parent].kind is :array(count) {
      found.repeats.push(Repeat { count, stride: @extents[parent].size / count })
      found.count *= count
    }

    inner = parent
  }

  found
}

// The offset just past an instance. They're numbered from 0, in order of their offsets.
pub fn Instances.end(self, number: Int) -> Int {
  var end = @first + @size, rest = number
  for repeat in @repeats {
    end += rest % repeat.count * repeat.stride
    rest /= repeat.count
  }

  end
}

fn align_up(offset: Int, alignment: Int) -> Int { (offset + alignment - 1) & ~(alignment - 1) }
