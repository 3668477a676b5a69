// Indexes a ledger's keys by the kind and length of their swaps, so that a long swap can be found
// without reading the others.

import ./swap { Kind, Swap }

pub data Shape { kind: Kind, length: Size }

pub fn Shape.of(swap: Swap) -> Shape { Shape { kind: swap.kind, length: swap.people.size } }

pub type Shapes { keys_by_shape: Map<Shape, Set<Text>> }
  claim every _, keys in @keys_by_shape { not keys.is_empty() }

pub fn Shapes.new() -> Shapes { Shapes { keys_by_shape: Map() } }

pub spec fn Shapes.has(self, key: Str, shape: Shape) -> Bool {
  @keys_by_shape.get(shape) is some(keys) and keys.has(key)
}

pub fn Shapes.add(edit self, key: Str, shape: Shape) {
  claim every other: Text, its: Shape {
    @has(other, its) == ((old self).has(other, its) or (other == key and its == shape))
  }

  @keys_by_shape.get_or_insert(shape, Set()).add(key)
}

pub fn Shapes.remove(edit self, key: Str, shape: Shape) {
  claim every other: Text, its: Shape {
    @has(other, its) == ((old self).has(other, its) and not (other == key and its == shape))
  }

  edit keys = @keys_by_shape.get(shape) else return
  keys.swap_remove(key)
  if keys.is_empty() { @keys_by_shape.swap_remove(shape) }
}

// This reads one entry for each different shape.
pub fn Shapes.key_longer_than(self, kind: Kind, limit: Size) -> Str? {
  claim match result {
    some(key) => any shape: Shape {
      @has(key, shape) and shape.kind == kind and shape.length > limit
    }
    none => every key: Text, shape: Shape {
      if @has(key, shape) and shape.kind == kind { shape.length <= limit }
    }
  }

  for shape, keys in @keys_by_shape {
    if shape.kind == kind and shape.length > limit { return keys.key_at(0) }
  }

  none
}
