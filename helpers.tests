// Ways to build trees, for the tests of the inner modules.

import ./keys { Keys }
import ./lead { Leads }
import ./painting
import ./sharing { Memos }
import ./tree { Tree }

internal fn changed(root: Tree<Int>?, box: [Keys], change: pure fn(Int?) -> Int?) -> Tree<Int>? {
  proved require tree.is_box(box) and tree.suits(root, box)

  var leads = Leads.new(), memos = Memos.new()
  painting.painted(root, box, change, edit leads, edit memos)
}

internal fn filled(root: Tree<Int>?, box: [Keys], value: Int?) -> Tree<Int>? {
  proved require tree.is_box(box) and tree.suits(root, box)

  changed(root, box, _ => value)
}

internal fn square(first: Int, last: Int) -> List<Keys> {
  [keys.range(first, last), keys.range(first, last)]
}

const most_keys = 5

internal type Place = Int where 0 <= it < most_keys
internal type Shade = Int where 0 <= it < 4

// A generated side, which suits either kind of dimension.
internal data Choice { ends: (Place, Place), is_left_out: [Bool; most_keys] }

// A generated edit, which erases its box if it has no shade.
internal data Stroke { area: [Choice; 3], shade: Shade? }

// Up to three dimensions, each with `width` keys. The fewer those are, the more strokes overlap.
internal data Canvas { has_labels: List<Bool>, width: Size }

internal fn Canvas.box(self, area: [Choice]) -> List<Keys> {
  List.filled_by(@has_labels.size, at => {
    Choice { ends, is_left_out } = area[at]
    if @has_labels[at] {
      keys.set_of(List.filled_by(@width, label => label).filter(label => not is_left_out[label]))
    } else {
      (a, b) = (min(ends.0, @width - 1), min(ends.1, @width - 1))
      keys.range(min(a, b), max(a, b))
    }
  })
}

internal fn Canvas.painted<V: Owned + Copy + Equal>(
  self,
  strokes: [Stroke],
  value_of: pure fn(Shade) -> V,
) -> Tree<V>? {
  var root: Tree<V>? = none, leads = Leads.new(), memos = Memos.new()
  for stroke in strokes {
    root = painting.painted(
      root,
      @box(stroke.area),
      _ => value_of(try stroke.shade),
      edit leads,
      edit memos,
    )
  }

  root
}
