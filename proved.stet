// This file is only here for its proofs, and the package's users can't import it.

import ./boxmap { BoxMap, Key, Nested, Side }

// Maps over the same dimensions that agree at every point have identical slices.
pub fn slices_of_both(a: BoxMap<Int>, b: BoxMap<Int>) -> (Nested<Int>?, Nested<Int>?) {
  claim if a.dimensions == b.dimensions and every point: List<Key> { a.at(point) == b.at(point) } {
    identical(result.0, result.1)
  }

  proof boxmap.agreeing_maps_are_identical(a, b)
  (a.slices(), b.slices())
}

pub data Refusal { reason: Int }
pub type Outcome = becomes(Int?) | refused(reason: Int)

// A function that takes a closure is proved only for those that something passes to it. This gives
// `update` a table of outcomes, which may be any table. A map has only so many values, so whatever
// a user's change does to them, some table does too.
pub fn update_by_any_change(edit map: BoxMap<Int>, box: [Side], outcomes: Map<Int?, Outcome>) {
  claim never panics except ["deep recursion", "deep values"]

  // The failure is the very one that the change gave for a point of the box.
  claim if fails Refusal { reason } {
    any value: Int? {
      map.has_in(box, value) and outcomes.get(value) == :refused(reason)
    }
  }

  map.update(box, value => match outcomes.get(value) else :becomes(value) {
    :becomes(changed) => changed
    :refused(reason) => fail Refusal { reason }
  })
}

// As above, the table may be any table, so it stands for any rule.
pub fn combine_by_any_rule(
  edit map: BoxMap<Int>,
  box: [Side],
  second: BoxMap<Int>,
  outcomes: Map<(Int?, Int?), Outcome>,
) {
  claim never panics except ["deep recursion", "deep values"]
  claim if fails Refusal { reason } {
    any a: Int? {
      any b: Int? {
        map.meets_in(box, second, a, b) and outcomes.get((a, b)) == :refused(reason)
      }
    }
  }

  map.combine(box, second, (a, b) => match outcomes.get((a, b)) else :becomes(a) {
    :becomes(changed) => changed
    :refused(reason) => fail Refusal { reason }
  })
}
