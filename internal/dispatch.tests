import ./layout { Placed }
import ./outline { Leaf }
import ./tree { StackSource }

// Each leaf has room for one block, of any size that it serves.
fn suppliers_for(served: [Sizes]) -> List<Supplier> {
  served.map(sizes => {
    source = StackSource { alignment: 1, max_blocks: 1 }
    leaf = Leaf { name: "", source: :stack(source), room: :share(1), sizes, padding: 0 }
    Supplier.new(Placed { leaf, start: 0, end: Size.largest() })
  })
}

// The leaves that answer, in order, if a size is asked for until it's refused.
fn answers(served: [Sizes], size: Size, has_front: Bool = false) -> List<Int> {
  var table = Table.new(served, has_front), suppliers = suppliers_for(served), leaves = List<Int>()
  loop {
    (leaf, _) = table.dispatch(edit suppliers, size, leaves.size + 1) else return leaves
    leaves.push(leaf)
    expect suppliers.sum(supplier => supplier.live_blocks()) == leaves.size
  }
}

test "the first leaf to answer ends the search" {
  served = [Sizes { low: 0, high: 8 }, Sizes { low: 0, high: 64 }, Sizes { low: 9, high: 64 }]
  expect answers(served, 8) == [0, 1] and answers(served, 9) == [1, 2] and answers(served, 65) == []
}

test "the direct lookup and the search meet without a gap" {
  edge = each(4095, 4096, 4097)
  served = [Sizes { low: 0, high: edge }, Sizes { low: edge + 1, high: Size.largest() }]
  expect answers(served, edge) == [0] and answers(served, edge + 1) == [1]
  expect answers(served, Size.largest()) == [1]
}

test "a size is offered to just the leaves that serve it, in order" (ranges: List<(u16, u16)>) {
  var served = ranges.map(((low, more)) => Sizes { low, high: Int(low) + more })
  has_front = not served.is_empty() and each(false, true)
  if has_front { served[0].low = 0 }
  for edges in served {
    for size in [max(edges.low - 1, 0), edges.low, edges.high, edges.high + 1] {
      var expected = List<Int>()
      for leaf, sizes in served {
        if sizes.low <= size <= sizes.high { expected.push(leaf) }
      }

      expect answers(served, size, has_front) == expected
    }
  }
}
