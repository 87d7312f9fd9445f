part of layout

internal proof fn each_group_has_a_run(groups: [Size]) {
  require is_numbered(groups)
  decreases groups.size
  claim every group in 0..group_count(groups) {
    any other in groups { other == group }
  }

  if groups.size > 0 { each_group_has_a_run(groups[..groups.size - 1]) }
}

internal proof fn holds_each_item<T: Owned + Equal>(layout: Layout, items: [T]) {
  require are_groups_of(items, layout)
  claim every item in items {
    any run in layout.runs.bands { lookup(layout.runs.bands, items, run.first) == item }
  }

  each_group_has_a_run(layout.runs.inner_list())
}
