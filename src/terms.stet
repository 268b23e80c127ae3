// The terms of the claims about a branch's layout. They apply the model to a node of an outline.

import ./model
import ./outline { NodeId, Outline }
import ./rows { Piece, Row }
import ./view { Shape, View }

// The width of a node's child in full, with its key.
pub spec fn child_width<T: Copy, E>(
  tree: Outline<T>,
  id: NodeId,
  index: Int,
  describe: fn(take T, View) -> Shape<T> fails E,
) -> Int {
  require id < tree.nodes.size

  model.full_width(tree.whole, tree.nodes[id].path + [index], describe)
}

// The width of a node's first children in full, without separators.
pub spec fn children_width<T: Copy, E>(
  tree: Outline<T>,
  id: NodeId,
  count: Int,
  describe: fn(take T, View) -> Shape<T> fails E,
) -> Int {
  require id < tree.nodes.size

  model.children_width(tree.whole, tree.nodes[id].path, count, describe)
}

// The piece is a child that has room to be printed in full.
pub spec fn is_whole<T: Copy, E>(
  tree: Outline<T>,
  id: NodeId,
  piece: Piece,
  describe: fn(take T, View) -> Shape<T> fails E,
) -> Bool {
  require id < tree.nodes.size

  not piece.is_gap and child_width(tree, id, piece.first, describe) <= piece.width
}

// The row has room to print a child in full that's no wider than `limit`.
pub spec fn shows_slim<T: Copy, E>(
  tree: Outline<T>,
  id: NodeId,
  row: Row,
  limit: Int,
  describe: fn(take T, View) -> Shape<T> fails E,
) -> Bool {
  require id < tree.nodes.size

  any index in 0..row.child_count {
    width = child_width(tree, id, index, describe)
    width <= limit and row.gives(index, width)
  }
}

// The row shows some or all of a small child.
pub spec fn shows_small<T: Copy, E>(
  tree: Outline<T>,
  id: NodeId,
  row: Row,
  describe: fn(take T, View) -> Shape<T> fails E,
) -> Bool {
  require id < tree.nodes.size

  any index in 0..row.child_count {
    child_width(tree, id, index, describe) < 100 and row.gives(index, 0)
  }
}
