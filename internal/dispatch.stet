// The table that takes the tree's place at run time. The sizes are cut into classes that the tree
// treats alike, and each class has a run of routes: one to each leaf that serves it, in the order
// to try them, and then one that refuses.
import ./outline { Sizes }

// Sizes up to this find their routes by one lookup, and larger ones by a binary search.
const largest_direct_size = 4096

// `leaf` is the number of leaves in a route that refuses.
type Route { leaf: Size }

type Class { smallest: Size, first_route: Size }

pub type Table { leaf_count: Size, classes: List<Class>, direct: List<u32>, routes: List<Route> }

// `served` has the sizes that each leaf serves.
pub fn Table.new(served: [Sizes]) -> Table {
  var table = Table { leaf_count: served.size, classes: [], direct: [], routes: [] }
  for smallest in class_starts(served) {
    table.classes.push(Class { smallest, first_route: table.routes.size })
    for leaf, sizes in served {
      if sizes.has(smallest) { table.routes.push(Route { leaf }) }
    }

    table.routes.push(Route { leaf: served.size })
  }

  table.direct = List.filled_by(largest_direct_size + 1, size => u32(table.search(size)))
  table
}

fn class_starts(served: [Sizes]) -> List<Size> {
  var starts: List<Size> = [0]
  for sizes in served {
    starts.push(sizes.low)
    if sizes.high < Size.largest() { starts.push(sizes.high + 1) }
  }

  starts.sort()
  starts.dedup()
  starts
}

fn Table.search(self, size: Size) -> Size {
  @classes[@classes.partition_point(class => class.smallest <= size) - 1].first_route
}

// Offers a request to each leaf that serves its size, in order, and returns the first answer.
pub inline fn Table.dispatch<Answer>(self, size: Size, ask: fn(Size) -> Answer?) -> Answer? {
  var at: Size = if size < @direct.size { @direct[size] } else { @search(size) }
  loop {
    leaf = @routes[at].leaf
    if leaf == @leaf_count { return none }
    if ask(leaf) is some(answer) { return answer }
    at += 1
  }
}
