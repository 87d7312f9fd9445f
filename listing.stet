// Lists the boxes of a tree.

import ./keys { Keys }
import ./tree { Tree, fits, has_point, is_part_of, value_at }

// A box, and the value of each of its points.
internal data Block<V: Owned + Equal> { box: List<Keys>, value: V }

// Returns a block for each path from the top of the tree to a value.
internal fn blocks_of<V: Owned + Copy + Equal>(root: Tree<V>) -> List<Block<V>> {
  claim result.size == root.size and are_true_of(result, root) and are_disjoint(result)
  claim every point: List<Int> {
    if value_at(root, point) is not none { is_listed(result, point) }
  }

  claim every extents: List<Keys> {
    if fits(root, extents) {
      every block in result { is_part_of(block.box, extents) }
    }
  }

  :level(level) = root.top else return [Block { box: [], value: root.value() }]
  slices = level.slices()
  var blocks = List<Block<V>>()
  for done, slice in slices {
    invariant blocks.size == level.inner_list()[..done].sum(inner => inner.size)

    // The slices share no keys, so each one's blocks miss all of those before them.
    invariant are_true_of(blocks, root) and are_disjoint(blocks)
    invariant every block in blocks {
      block.box.size > 0 and any i in 0..done { block.box[0] == slices[i].keys }
    }

    invariant every i in 0..done {
      every point: List<Int> {
        if point.size > 0 and slices[i].keys.has(point[0]) and value_at(root, point) is not none {
          is_listed(blocks, point)
        }
      }
    }

    // Each block stays within whatever dimensions the tree does.
    invariant every extents: List<Keys> {
      if fits(root, extents) {
        every block in blocks { is_part_of(block.box, extents) }
      }
    }

    // allow(may-not-terminate): each call goes one level down the tree.
    inner_blocks = blocks_of(slice.inner)
    added = inner_blocks.map(block => Block { box: [slice.keys] + block.box, value: block.value })
    prove every at, block in added {
      every point: List<Int> {
        has_point(block.box, point)
          == (point.size > 0
            and slice.keys.has(point[0])
            and has_point(inner_blocks[at].box, point[1..]))
      }
    }

    prove every point: List<Int> {
      if point.size > 0 and slice.keys.has(point[0]) and value_at(root, point) is not none {
        is_listed(added, point)
      }
    }

    prove every extents: List<Keys> {
      if fits(root, extents) {
        every block in added { is_part_of(block.box, extents) }
      }
    } by {
      tree.slice_fits(root, extents, slice)
    }

    blocks.append(added)
  }

  blocks
}

// Claims are written in terms of these definitions.

// Each point of a block has the block's value.
internal spec fn are_true_of<V: Owned + Equal>(blocks: [Block<V>], root: Tree<V>?) -> Bool {
  every block in blocks {
    every point: List<Int> {
      if has_point(block.box, point) { value_at(root, point) == block.value }
    }
  }
}

internal spec fn are_disjoint<V: Owned + Equal>(blocks: [Block<V>]) -> Bool {
  every j in 0..blocks.size {
    every i in 0..j {
      every point: List<Int> {
        not (has_point(blocks[i].box, point) and has_point(blocks[j].box, point))
      }
    }
  }
}

internal spec fn is_listed<V: Owned + Equal>(blocks: [Block<V>], point: [Int]) -> Bool {
  any block in blocks { has_point(block.box, point) }
}
