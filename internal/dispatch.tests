// The leaves that are asked, in order, if all of them refuse.
fn asked(edit table: Table, size: Size, leaf_count: Size = 2) -> List<Int> {
  var leaves = List<Int>()
  _ = table.dispatch<Int>(size, leaf_count, (leaf, _) => {
    leaves.push(leaf)
    none
  })

  leaves
}

test "the first leaf to answer ends the search" {
  var table =
    Table.new([Sizes { low: 0, high: 8 }, Sizes { low: 0, high: 64 }, Sizes { low: 9, high: 64 }])
  expect table.dispatch(8, 3, (leaf, _) => some(leaf)) == 0
  expect table.dispatch(9, 3, (leaf, _) => some(leaf)) == 1
  expect table.dispatch(9, 3, (leaf, _) => if leaf == 2 { some(leaf) } else { none }) == 2
  expect table.dispatch(65, 3, (leaf, _) => some(leaf)) is none
}

test "the direct lookup and the search meet without a gap" {
  edge = each(4095, 4096, 4097)
  var table =
    Table.new([Sizes { low: 0, high: edge }, Sizes { low: edge + 1, high: Size.largest() }])
  expect asked(edit table, edge) == [0] and asked(edit table, edge + 1) == [1]
  expect asked(edit table, Size.largest()) == [1]
}

test "a size is offered to just the leaves that serve it, in order" (ranges: List<(u16, u16)>) {
  var served = ranges.map(((low, more)) => Sizes { low, high: Int(low) + more })
  has_front = not served.is_empty() and each(false, true)
  if has_front { served[0].low = 0 }
  var table = Table.new(served, has_front)
  for edges in served {
    for size in [max(edges.low - 1, 0), edges.low, edges.high, edges.high + 1] {
      var expected = List<Int>()
      for leaf, sizes in served {
        if sizes.low <= size <= sizes.high { expected.push(leaf) }
      }

      expect asked(edit table, size, served.size) == expected
    }
  }
}
