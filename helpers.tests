// Ways to build trees, for the tests of the inner modules.

import ./keys { Keys }
import ./tree { Lead, Tree }

internal fn changed(root: Tree<Int>?, box: [Keys], change: pure fn(Int?) -> Int?) -> Tree<Int>? {
  var leads = List<Lead>()
  tree.painted(root, box, change, edit leads)
}

internal fn filled(root: Tree<Int>?, box: [Keys], value: Int?) -> Tree<Int>? {
  changed(root, box, _ => value)
}
