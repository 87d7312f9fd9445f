// Nests a tree's slices in another order of dimensions.

import ./keys { Keys, Part }
import ./level
import ./tree { Tree, pairs_of, parts_of, replaced }

// Returns the same values over the dimensions that `extents` has all the keys of. `axes` says which
// of those each of the tree's levels is over, and the values apply across every key of the others.
internal fn reordered<V: Owned + Copy + Equal>(
  take root: Tree<V>?,
  axes: [Size],
  extents: [Keys],
) -> Tree<V>? {
  decreases extents.size

  if root is none { return none }
  if axes.size == extents.size and every depth, axis in axes { axis == depth } { return root }
  (found, later_axes) = first_layers(root, axes, extents)
  var parts = List<Part<Tree<V>?>>()

  // Each tree is given up once it's divided, or a copy would be kept for every dimension.
  for layer in take found {
    // allow(deep-input): there is one call for each dimension.
    inner = reordered(layer.inner, later_axes, extents[1..])
    parts.push(Part { keys: layer.keys, inner })
  }

  replaced(none, extents[0], parts)
}

// Divides the first of the dimensions into layers, and says which of the later ones their levels
// are over.
fn first_layers<V: Owned + Copy + Equal>(
  take root: Tree<V>?,
  axes: [Size],
  extents: [Keys],
) -> (List<Part<Tree<V>?>>, List<Size>) {
  depth = axes.find(0)
    else return ([Part { keys: extents[0], inner: root }], axes.map(axis => Size(axis - 1)))

  others = axes[..depth] + axes[depth + 1..]
  (layers(root, axes.map(axis => extents[axis]), depth), others.map(axis => Size(axis - 1)))
}

// Divides the keys of the dimension at this depth by the trees that fixing it at them would give.
// `extents` has all the keys of each of the tree's dimensions.
fn layers<V: Owned + Copy + Equal>(
  root: Tree<V>?,
  extents: [Keys],
  depth: Size,
) -> List<Part<Tree<V>?>> {
  decreases (depth, 0)

  if depth > 0 and root is some(top) {
    layers_of_slices(top.level().slices(), extents, depth)
  } else {
    parts_of(root, extents[depth])
  }
}

// Returns the layers of a tree that has just these slices. It joins those of each half, since a
// pass over all the slices for each layer would be quadratic even where the layers are small, as
// they are for a diagonal.
fn layers_of_slices<V: Owned + Copy + Equal>(
  slices: [Part<Tree<V>>],
  extents: [Keys],
  depth: Size,
) -> List<Part<Tree<V>?>> {
  require depth > 0 and slices.size > 0
  decreases (depth - 1, slices.size)

  if slices is [slice] {
    // allow(deep-input): there is one call for each dimension.
    return layers(slice.inner, extents[1..], depth - 1).map(layer => {
      inner = replaced(none, extents[0], [Part { keys: copy slice.keys, inner: layer.inner }])
      Part { keys: layer.keys, inner }
    })
  }

  half = slices.size / 2
  low = layers_of_slices(slices[..half], extents, depth)
  high = layers_of_slices(slices[half..], extents, depth)
  level.crossed(low, high, extents[depth]).map(pair => {
    Part { keys: pair.keys, inner: joined(pair.inner.0, pair.inner.1, extents[0]) }
  })
}

// Returns a tree with the slices of both, which share no key of their first dimension.
fn joined<V: Owned + Copy + Equal>(a: Tree<V>?, b: Tree<V>?, extent: Keys) -> Tree<V>? {
  if a is none { return b }
  if b is none { return a }
  parts = pairs_of(a, b, extent).map(pair => {
    Part { keys: pair.keys, inner: pair.inner.0 else pair.inner.1 }
  })

  replaced(none, extent, parts)
}
