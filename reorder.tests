import ./helpers { Canvas, Stroke, filled }

fn whole() -> List<Keys> {
  [keys.range(0, 4), keys.set_of([0, 1, 2, 3, 4]), keys.range(0, 4)]
}

fn turned(root: Tree<Int>?, axes: [Size]) -> Tree<Int>? {
  var memos = Memos.new()
  reordered(root, axes, whole(), edit memos)
}

// Paints over the dimensions of `whole`, in this order.
fn painted_in_order(strokes: [Stroke], axes: [Size; 3]) -> Tree<Int>? {
  canvas = Canvas { has_labels: axes.map(axis => axis == 1), width: 5 }
  in_order = strokes.map(stroke => {
    Stroke { ..stroke, area: [stroke.area[axes[0]], stroke.area[axes[1]], stroke.area[axes[2]]] }
  })

  canvas.painted(in_order, shade => shade % 3)
}

test "a reordered tree is the one that the same edits make in that order" (strokes: [Stroke]) {
  axes: [Size; 3] = each([0, 1, 2], [0, 2, 1], [1, 0, 2], [1, 2, 0], [2, 0, 1], [2, 1, 0])
  expect turned(painted_in_order(strokes, axes), axes) == painted_in_order(strokes, [0, 1, 2])
}

test "values apply across the dimensions that the tree has no level for" {
  expect turned(filled(none, [keys.set_of([1, 3])], 7), [1])
    == filled(none, [keys.range(0, 4), keys.set_of([1, 3]), keys.range(0, 4)], 7)
  expect turned(filled(none, [], 7), []) == filled(none, whole(), 7)
}
