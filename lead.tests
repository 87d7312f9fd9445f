import ./helpers { Canvas, Place, Stroke, filled }
import ./keys
import ./listing

// Turns each box into a row that's long enough for a lead to be followed.
fn enlarged(root: Tree<Int>?) -> Tree<Int>? {
  length = most_boxes_without_lead + 8
  var after: Tree<Int>? = none
  for block in listing.blocks_of(try root) {
    for key in 0..length {
      after = filled(
        after,
        block.box + [keys.range(key, key)],
        if key == length / 2 { block.value } else { key + 2 },
      )
    }
  }

  after
}

test "trees compare as == does, whatever the lead" (
  shared: [Stroke],
  last: Stroke,
  places: [Place],
) {
  canvas = Canvas { has_labels: [false, true, false], width: 3 }
  a = enlarged(canvas.painted(shared, shade => shade % 2)) else return
  b = enlarged(canvas.painted(shared + [last], shade => shade % 2)) else return
  var lead = places.map(place => Size(place))
  for _ in 0..2 {
    expect are_equal(a, b, edit lead) == (a == b) and are_equal(b, a, edit lead) == (a == b)
    expect are_equal(a, a, edit lead)
  }
}
