// Nests a tree's slices in another order of dimensions.

part proofs/reorder

import ./fixing { is_fixed }
import ./keys { Keys, Part, are_apart, are_within, covers, divides }
import ./level
import ./sharing { Memos }
import ./slicing { of_parts, pairs_of, parts_of }
import ./tree { Tree, fits, has_point, inner_at, is_box, starts_with_level, value_at }

// Returns the same values over the dimensions that `extents` has all the keys of. `axes` says which
// of those each of the tree's levels is over, and the values apply across every key of the others.
internal fn reordered<V: Owned + Copy + Equal>(
  take root: Tree<V>?,
  axes: [Size],
  extents: [Keys],
  edit memos: Memos,
) -> Tree<V>? {
  decreases extents.size
  proved require is_box(extents)
    and are_axes(axes, extents.size)
    and fits(root, picked(extents, axes))
  claim fits(result, extents) and is_reordered(result, old root, axes, extents)

  if root is none { return none }
  if axes.size == extents.size and every depth, axis in axes { axis == depth } { return root }
  (found, later_axes) = first_layers(root, axes, extents, edit memos)
  var parts = List<Part<Tree<V>?>>()
  spec given = found

  // Each tree is given up once it's divided, or a copy would be kept for every dimension.
  for done, layer in take found {
    invariant parts.size == done and every i in 0..done { parts[i].keys == given[i].keys }
    invariant every i in 0..done {
      fits(parts[i].inner, extents[1..])
        and is_reordered(parts[i].inner, given[i].inner, later_axes, extents[1..])
    }

    // allow(deep-input): there is one call for each dimension.
    inner = reordered(layer.inner, later_axes, extents[1..], edit memos)
    parts.push(Part { keys: layer.keys, inner })
  }

  of_parts(extents[0], parts, edit memos)
}

// Divides the first of the dimensions into layers, and says which of the later ones their levels
// are over.
fn first_layers<V: Owned + Copy + Equal>(
  take root: Tree<V>?,
  axes: [Size],
  extents: [Keys],
  edit memos: Memos,
) -> (List<Part<Tree<V>?>>, List<Size>) {
  proved require extents.size > 0 and is_box(extents) and are_axes(axes, extents.size)
  proved require fits(root, picked(extents, axes))
  claim are_axes(result.1, extents.size - 1)
  claim are_apart(result.0) and are_within(result.0, extents[0])
  claim every key: Int { covers(result.0, key) == extents[0].has(key) }
  claim every layer in result.0 { fits(layer.inner, picked(extents[1..], result.1)) }
  claim every layer in result.0 {
    every point: List<Int> {
      if point.size == extents.size and layer.keys.has(point[0]) {
        value_at(layer.inner, picked(point[1..], result.1))
          == value_at(old root, picked(point, axes))
      }
    }
  }

  depth = axes.find(0)
    else return ([Part { keys: extents[0], inner: root }], axes.map(axis => Size(axis - 1)))

  later = (axes[..depth] + axes[depth + 1..]).map(axis => Size(axis - 1))
  (layers(root, axes.map(axis => extents[axis]), depth, edit memos), later)
}

// Divides the keys of the dimension at this depth by the trees that fixing it at them would give.
// `extents` has all the keys of each of the tree's dimensions.
fn layers<V: Owned + Copy + Equal>(
  root: Tree<V>?,
  extents: [Keys],
  depth: Size,
  edit memos: Memos,
) -> List<Part<Tree<V>?>> {
  decreases (depth, 0)
  proved require is_box(extents) and fits(root, extents) and depth < extents.size
  claim divides(result, extents[depth])
  claim every layer in result { fits(layer.inner, extents.without(depth)) }
  claim every layer in result {
    every key: Int {
      if layer.keys.has(key) { is_fixed(layer.inner, root, depth, key) }
    }
  }

  if depth > 0 and root is some(top) {
    slices = top.level().slices()
    prove every slice in slices {
      slice.keys.is_part_of(extents[0]) and fits(slice.inner, extents[1..])
    } by {
      tree.slice_fits(top, extents, slice)
    }

    found = layers_of_slices(slices, extents, depth, edit memos)
    prove every layer in found {
      every key: Int {
        if layer.keys.has(key) {
          is_fixed(layer.inner, root, depth, key) and fits(layer.inner, extents.without(depth))
        }
      }
    } by {
      layer_of_tree(layer.inner, root, slices, extents, depth, key)
    }

    found
  } else {
    parts_of(root, extents[depth], edit memos)
  }
}

// Returns the layers of a tree that has just these slices. It joins those of each half, since a
// pass over all the slices for each layer would be quadratic even where the layers are small, as
// they are for a diagonal.
fn layers_of_slices<V: Owned + Copy + Equal>(
  slices: [Part<Tree<V>>],
  extents: [Keys],
  depth: Size,
  edit memos: Memos,
) -> List<Part<Tree<V>?>> {
  require depth > 0 and slices.size > 0
  decreases (depth - 1, slices.size)
  proved require is_box(extents)
    and depth < extents.size
    and are_apart(slices)
    and are_within(slices, extents[0])
  proved require every slice in slices { fits(slice.inner, extents[1..]) }
  claim divides(result, extents[depth])
  claim every layer in result {
    every key: Int {
      if layer.keys.has(key) { is_layer(layer.inner, slices, extents, depth, key) }
    }
  }

  if slices is [slice] {
    // allow(deep-input): there is one call for each dimension.
    below = layers(slice.inner, extents[1..], depth - 1, edit memos)
    return topped(below, slice.keys, extents[0], edit memos)
  }

  half = slices.size / 2
  low = layers_of_slices(slices[..half], extents, depth, edit memos)
  high = layers_of_slices(slices[half..], extents, depth, edit memos)
  pairs = level.crossed(low, high, extents[depth], edit memos)

  var found = List<Part<Tree<V>?>>()
  for done, pair in pairs {
    invariant found.size == done and every i in 0..done { found[i].keys == pairs[i].keys }

    // Each layer has the slices of both halves.
    invariant every i in 0..done {
      starts_with_level(found[i].inner, extents[0])
        and is_join(found[i].inner, pairs[i].inner.0, pairs[i].inner.1, extents[0])
    }

    both = joined(pair.inner.0, pair.inner.1, extents[0], edit memos)
    found.push(Part { keys: pair.keys, inner: both })
  }

  prove every at, layer in found {
    every key: Int {
      if layer.keys.has(key) { is_layer(layer.inner, slices, extents, depth, key) }
    }
  } by {
    layer_of_both(
      layer.inner,
      pairs[at].inner.0,
      pairs[at].inner.1,
      slices,
      half,
      extents,
      depth,
      key,
    )
  }

  found
}

// Puts each layer under a level that has just one slice.
fn topped<V: Owned + Copy + Equal>(
  below: [Part<Tree<V>?>],
  keys: Keys,
  extent: Keys,
  edit memos: Memos,
) -> List<Part<Tree<V>?>> {
  proved require extent.is_valid() and keys.is_valid() and keys.is_within(extent)
  claim result.size == below.size and every at, layer in below {
    result[at].keys == layer.keys and is_topped(result[at].inner, layer.inner, keys, extent)
  }

  var after = List<Part<Tree<V>?>>()
  for done, layer in below {
    invariant after.size == done and every i in 0..done {
      after[i].keys == below[i].keys and is_topped(after[i].inner, below[i].inner, keys, extent)
    }

    inner = of_parts(extent, [Part { keys, inner: layer.inner }], edit memos)
    after.push(Part { keys: layer.keys, inner })
  }

  after
}

// Returns a tree with the slices of both, which share no key of their first dimension.
fn joined<V: Owned + Copy + Equal>(
  a: Tree<V>?,
  b: Tree<V>?,
  extent: Keys,
  edit memos: Memos,
) -> Tree<V>? {
  proved require extent.is_valid() and starts_with_level(a, extent) and starts_with_level(b, extent)
  claim starts_with_level(result, extent) and is_join(result, a, b, extent)

  if a is none { return b }
  if b is none { return a }
  parts = pairs_of(a, b, extent, edit memos).map(pair => {
    Part { keys: pair.keys, inner: pair.inner.0 else pair.inner.1 }
  })

  of_parts(extent, parts, edit memos)
}

// Claims are written in terms of these definitions.

// Each is a different one of this many dimensions.
internal spec fn are_axes(axes: [Size], count: Int) -> Bool {
  every j, axis in axes {
    axis < count and every i in 0..j { axes[i] != axis }
  }
}

internal spec fn picked<T: Exact>(items: [T], axes: [Size]) -> [T] {
  require every axis in axes { axis < items.size }

  axes.map(axis => items[axis])
}

internal spec fn is_reordered<V: Owned + Equal>(
  after: Tree<V>?,
  before: Tree<V>?,
  axes: [Size],
  extents: [Keys],
) -> Bool {
  require are_axes(axes, extents.size)

  every point: List<Int> {
    if has_point(extents, point) {
      value_at(after, point) == value_at(before, picked(point, axes))
    }
  }
}
