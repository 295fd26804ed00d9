// Ranks a record's arrays by how likely each is to overrun, times the harm that it would do.

import ./tree { Node, Tree }

// The victim is the node that an overrun would reach first, or none if it would leave the record.
pub data Ranked { array: Int, victim: Int?, score: Int }

// Every array in the tree, riskiest first. Arrays with equal scores stay in their declared order.
pub fn rank(tree: Tree) -> List<Ranked> {
  claim every each in result {
    0 <= each.array < tree.nodes.size and tree.nodes[each.array].kind is :array(_)
  }

  claim every id in 0..tree.nodes.size {
    if tree.nodes[id].kind is :array(_) {
      any each in result { each.array == id }
    }
  }

  claim every i in 0..result.size {
    every j in 0..i { result[j].score >= result[i].score }
  }

  victims = find_victims(tree)
  var ranked = List<Ranked>()
  for id, node in tree.nodes {
    if node.kind is :array(_) {
      victim = victims[id]
      ranked.push(Ranked { array: id, victim, score: likelihood(tree, node) * harm(tree, victim) })
    }
  }

  ranked.sorted_by(each => -each.score)
}

// Each array's score. A record's or a union's is the highest that's inside it, or else 0.
pub fn scores_by_node(tree: Tree, ranked: [Ranked]) -> List<Int> {
  var scores = List.filled(tree.nodes.size, 0)
  for each in ranked {
    scores[each.array] = each.score
    var inner = each.array
    while tree.nodes[inner].parent is some(parent) {
      if tree.nodes[parent].kind is :group(_) | :tagged(_) {
        scores[parent] = max(scores[parent], each.score)
      }

      inner = parent
    }
  }

  scores
}

fn likelihood(tree: Tree, array: Node) -> Int {
  by_content = match tree.nodes[array.children[0]].kind {
    :scalar(:text) => 4
    :scalar(:bytes) => 3
    else => 1
  }

  if array.is_untrusted { by_content * 4 } else { by_content }
}

// The harm of overwriting the start of a node.
// allow(may-not-terminate): Each call goes one level down the tree.
fn harm(tree: Tree, victim: Int?) -> Int {
  id = victim else return 1
  node = tree.nodes[id]
  if node.is_sensitive { return 5 }
  match node.kind {
    :scalar(:code_pointer) => 5
    :scalar(:pointer) => 4
    :scalar(:number) => 3
    :scalar(:text) | :scalar(:bytes) => 2
    :group(:union) => {
      node.children.map(member => harm(tree, member)).max() else panic("a union has members")
    }
    :array(_) | :group(_) => harm(tree, node.children[0])
    :tagged(union) => harm(tree, union.tag)
  }
}

// What follows each node. Where that differs between its instances, it's the worse one to hit.
fn find_victims(tree: Tree) -> List<Int?> {
  var victims = List<Int?>.filled(tree.nodes.size, none)
  for id, node in tree.nodes {
    outside = victims[id]
    for index, child in node.children {
      victims[child] = match node.kind {
        :array(count) if count > 1 and harm(tree, child) > harm(tree, outside) => child
        :array(_) | :group(:union) => outside
        else => node.children.get(index + 1) else outside
      }
    }
  }

  victims
}
