// Shares work between the slices of one call. Thousands of them may group their labels alike, and
// without this each would repeat the work and keep its own copy of the outcome.
//
// A call makes one Memos and passes it down. Each method gives the same answer as doing the work.

import ./keys { Keys, Move, Part }
import ./layout { Cut, Layout, Remainder, Renumbered, group_count, is_regrouping }
import ./memo { Memo }
import ./ranges { Ranges }
import ./shifted_set { ShiftedSet, keeps_order }

// Below this many runs of labels, it's about as quick to do the work again as to look it up.
const fewest_runs = 32

// Cutting a layout searches it for each label at worst, and looking the cut up may compare all of
// its runs. One search takes very roughly as long as comparing this many. It has nothing to do with
// `fewest_runs`.
const runs_per_search = 32

// The work that one call has done on labels. None of it depends on what they hold.
internal type Memos {
  cuts: Memo<Cut>,
  remainders: Memo<Frozen<Remainder>>,
  regroupings: Memo<Regrouping>,
  pub readonly moves: Memo<MovedLayout>,
  shifts: Memo<ShiftedSet>,
}

// What a remainder becomes when its set of labels is given to the groups of these parts.
type Regrouping { parts: List<Part<Size?>>, rest: Frozen<Remainder>, outcome: Renumbered }
  claim is_regrouping(@outcome, @rest.runs, @parts)

// What a layout becomes when a label moves.
internal type MovedLayout { layout: Frozen<Layout>, move: Move, outcome: Renumbered }
  claim every label: Int { @outcome.at(label) == @layout.runs.at(@move.source(label)) }

internal fn Memos.new() -> Memos {
  Memos {
    cuts: Memo.new(),
    remainders: Memo.new(),
    regroupings: Memo.new(),
    moves: Memo.new(),
    shifts: Memo.new(),
  }
}

internal fn Memos.cut(edit self, layout: Frozen<Layout>, labels: Keys) -> Cut {
  proved require labels is :set(_) and labels.is_valid()
  claim result.layout == layout and result.labels == labels

  run_count = layout.runs.bands.size
  label_count = labels.as_set().sum(range => i128(range.last) - range.first + 1)
  if run_count + labels.as_set().size < fewest_runs or label_count < run_count / runs_per_search {
    return Cut.new(layout, labels)
  }

  @cuts.answer(
    layout.digest +% labels.digest(),
    kept => kept.labels == labels and kept.layout == layout,
    () => Cut.new(layout, labels),
  )
}

internal fn Memos.remainder(
  edit self,
  layout: Frozen<Layout>,
  labels: Keys,
  count: Size,
) -> Frozen<Remainder> {
  proved require labels is :set(_)
    and labels.is_valid()
    and count == group_count(layout.runs.inner_list())
  claim result.layout == layout and result.labels == labels

  if layout.runs.bands.size < fewest_runs { return Remainder.of(layout, labels, count) }
  @remainders.answer(
    layout.digest +% labels.digest(),
    kept => kept.labels == labels and kept.layout == layout,
    () => Remainder.of(layout, labels, count),
  )
}

internal fn Memos.regrouping(
  edit self,
  rest: Frozen<Remainder>,
  parts: [Part<Size?>],
  count: Size,
) -> Renumbered {
  proved require rest.may_take(parts, count)
  claim is_regrouping(result, rest.runs, parts)

  var digest = rest.layout.digest +% rest.labels.digest(), run_count = i128(rest.runs.size)
  for part in parts {
    digest +%= memo.mixed(part.keys.digest(), part.inner else -1, 0)
    run_count += part.keys.as_set().size
  }

  if run_count < fewest_runs { return rest.regrouped(parts, count) }
  @regroupings.answer(
    digest,
    kept => kept.parts == parts and kept.rest == rest,
    () => Regrouping { parts, rest, outcome: rest.regrouped(parts, count) },
  ).outcome
}

// A rename rebuilds every slice, and each outcome stays in the map. So keeping one costs little,
// and it's kept at once and however small it is, or the map would have more layouts than it had
// before.
internal fn Memos.moved(edit self, layout: Frozen<Layout>, move: Move, count: Size) -> Renumbered {
  proved require count == group_count(layout.runs.inner_list())
  claim every label: Int { result.at(label) == layout.runs.at(move.source(label)) }

  @moves.answer(
    layout.digest,
    kept => kept.move == move and kept.layout == layout,
    () => MovedLayout { layout, move, outcome: layout.moved(move, count) },
    keeps_at_once: true,
  ).outcome
}

internal fn Memos.shifted(edit self, amounts: Frozen<Ranges<Int>>, from: Keys) -> ShiftedSet {
  proved require keeps_order(amounts) and from is :set(_) and from.is_valid()
  claim result.amounts == amounts and result.from == from

  if from.as_set().size < fewest_runs { return ShiftedSet.new(amounts, from) }
  @shifts.answer(
    from.digest(),
    kept => kept.from == from and kept.amounts == amounts,
    () => ShiftedSet.new(amounts, from),
  )
}
