import ./helpers { Canvas, Choice, Shade, Stroke }
import ./painting

// One of the shades is a NaN, which never merges.
fn value_of(shade: Shade) -> F64 {
  if shade == 3 { 0.0 / 0.0 } else { F64(shade) }
}

fn place_of(value: F64?) -> Int { (value else return 4).to_int() else 3 }

data Refused { code: Int }

// What becomes of each pair of shades, either of which may be none, and one pair that may be
// refused.
data Rule { outcomes: [Shade?; 25], refused: List<u8> }

fn Rule.of(self, a: F64?, b: F64?) -> F64? fails Refused {
  code = place_of(a) * 5 + place_of(b)
  if @refused.any(each => each == code) { fail Refused { code } }
  value_of(try @outcomes[code])
}

test "the count is the size of the tree that's built, and it fails as building does" (
  kinds: [Bool; 3],
  strokes: ([Stroke], [Stroke]),
  area: [Choice; 3],
  rule: Rule,
) {
  canvas = Canvas { has_labels: kinds[..each(0..=3)], width: 4 }
  (first, second) = (canvas.painted(strokes.0, value_of), canvas.painted(strokes.1, value_of))
  box = canvas.box(area)
  var leads = Leads.new(), memos = Memos.new()
  attempt = combining.combined(
    first,
    second,
    box,
    (a, b) => rule.of(a, b),
    1000,
    edit leads,
    edit memos,
  ) catch refusal {
    expect combined_size(first, second, box, (a, b) => rule.of(a, b), edit memos) fails Refused {
      code,
    } and code == refusal.code

    return
  }

  expect attempt is :built(root)
    and combined_size(first, second, box, (a, b) => rule.of(a, b), edit memos) == size_of(root)
}

test "a box with no points still cuts the slices that hold a NaN, and the count has them all" {
  var leads = Leads.new(), memos = Memos.new()
  whole = [keys.range(0, 9), keys.set_of([0])]
  nans = painting.painted<F64>(none, whole, _ => value_of(3), edit leads, edit memos)
  box = [keys.range(4, 5), keys.set_of([])]
  expect combined_size(nans, nans, box, (_, _) => panic("it has no points"), edit memos) == 3
}
