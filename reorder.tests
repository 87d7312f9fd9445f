import ./helpers { filled }

fn tree_of(boxes: [(List<Keys>, Int)]) -> Tree<Int>? {
  var root: Tree<Int>? = none
  for (box, value) in boxes { root = filled(root, box, value) }
  root
}

type Place = Int where 0 <= it < 5
type Shade = Int where 0 <= it < 3

// The first and third dimensions have ranges, and the second has labels.
data Stroke { ends: [(Place, Place); 2], labels: List<Place>, shade: Shade }

fn Stroke.box(self) -> List<Keys> {
  ranges = @ends.map(((a, b)) => keys.range(min(a, b), max(a, b)))
  [ranges[0], keys.set_of(Set.of(@labels.map(label => Int(label))).keys().sorted()), ranges[1]]
}

fn whole() -> List<Keys> {
  [keys.range(0, 4), keys.set_of([0, 1, 2, 3, 4]), keys.range(0, 4)]
}

fn turned(root: Tree<Int>?, axes: [Size]) -> Tree<Int>? {
  var memos = Memos.new()
  reordered(root, axes, whole(), edit memos)
}

test "a reordered tree is the one that the same edits make in that order" (strokes: [Stroke]) {
  axes: [Size; 3] = each([0, 1, 2], [0, 2, 1], [1, 0, 2], [1, 2, 0], [2, 0, 1], [2, 1, 0])
  root = tree_of(strokes.map(stroke => (axes.map(axis => stroke.box()[axis]), stroke.shade)))
  expect turned(root, axes) == tree_of(strokes.map(stroke => (stroke.box(), stroke.shade)))
}

test "values apply across the dimensions that the tree has no level for" {
  root = tree_of([([keys.set_of([1, 3])], 7)])
  expect turned(root, [1])
    == tree_of([([keys.range(0, 4), keys.set_of([1, 3]), keys.range(0, 4)], 7)])
  expect turned(tree_of([([], 7)]), []) == tree_of([(whole(), 7)])
}
