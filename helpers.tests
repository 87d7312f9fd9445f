// Ways to build trees, for the tests of the inner modules.

import ./keys { Keys }
import ./sharing { Memos }
import ./tree { Lead, Tree }

internal fn changed(root: Tree<Int>?, box: [Keys], change: pure fn(Int?) -> Int?) -> Tree<Int>? {
  proved require tree.is_box(box) and tree.suits(root, box)

  var leads = List<Lead>(), memos = Memos.new()
  tree.painted(root, box, change, edit leads, edit memos)
}

internal fn filled(root: Tree<Int>?, box: [Keys], value: Int?) -> Tree<Int>? {
  proved require tree.is_box(box) and tree.suits(root, box)

  changed(root, box, _ => value)
}

internal fn square(first: Int, last: Int) -> List<Keys> {
  [keys.range(first, last), keys.range(first, last)]
}
