// Writes the path of one instance of a node, such as "items[2].name".

import ./geometry { Geometry }
import ./tree { Tree }

// The path of the instance that has the byte at `offset` in its record.
pub fn of_instance(tree: Tree, geometry: Geometry, id: Int, offset: Int) -> Text {
  var path = ""
  _ = write_path(edit path, tree, geometry, id, offset)
  path
}

// Returns the byte's offset in the instance.
// allow(may-not-terminate): Each call goes one level up the tree.
fn write_path(edit path: Text, tree: Tree, geometry: Geometry, id: Int, offset: Int) -> Int {
  node = tree.nodes[id]
  parent = node.parent else return offset
  in_parent = write_path(edit path, tree, geometry, parent, offset)
  if tree.nodes[parent].kind is :array(count) {
    stride = geometry.extents[parent].size / count
    path.add("[{in_parent / stride}]")
    return in_parent % stride
  }

  // A tagged union's tag and body have no names.
  if not path.is_empty() and not node.name.is_empty() { path.push('.') }
  path.add(node.name)
  in_parent - geometry.extents[id].offset
}
