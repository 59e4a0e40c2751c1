// The table that takes the tree's place at run time. The sizes are cut into classes that the tree
// treats alike, and each class has a run of routes: one to each leaf that serves it, in the order
// to try them, and then one that refuses.
import ./outline { Sizes }

// Sizes up to this find their routes by one lookup, and larger ones by a binary search.
const largest_direct_size = 4096

// `leaf` is the number of leaves in a route that refuses.
type Route { leaf: Size, visits: Int = 0 }

type Class { smallest: Size, first_route: Size, end_route: Size }

pub type Table { leaf_count: Size, classes: List<Class>, direct: List<u32>, routes: List<Route> }

// `served` has the sizes that each leaf serves.
pub fn Table.new(served: [Sizes]) -> Table {
  var table = Table { leaf_count: served.size, classes: [], direct: [], routes: [] }
  for smallest in class_starts(served) {
    first_route = table.routes.size
    for leaf, sizes in served {
      if sizes.has(smallest) { table.routes.push(Route { leaf }) }
    }

    table.routes.push(Route { leaf: served.size })
    table.classes.push(Class { smallest, first_route, end_route: table.routes.size })
  }

  table.direct = List.filled_by(largest_direct_size + 1, size => u32(table.search(size)))
  table
}

fn class_starts(served: [Sizes]) -> List<Size> {
  var starts: List<Size> = [0]
  for sizes in served {
    starts.push(sizes.low)
    if sizes.high < Size.largest() { starts.push(sizes.high + 1) }
  }

  starts.sort()
  starts.dedup()
  starts
}

fn Table.search(self, size: Size) -> Size {
  @classes[@classes.partition_point(class => class.smallest <= size) - 1].first_route
}

// Offers a request to each leaf that serves its size, in order, and returns the first answer.
pub inline fn Table.dispatch<Answer>(edit self, size: Size, ask: fn(Size) -> Answer?) -> Answer? {
  var at: Size = if size < @direct.size { @direct[size] } else { @search(size) }
  loop {
    @routes[at].visits += 1
    leaf = @routes[at].leaf
    if leaf == @leaf_count { return none }
    if ask(leaf) is some(answer) { return answer }
    at += 1
  }
}

// Counts the requests of some sizes that no leaf before this one served. The sizes have to begin
// and end where classes do, as those of each part of the tree do.
pub fn Table.requests_reaching(self, leaf: Size, sizes: Sizes) -> Int {
  var total = 0
  for class in @classes {
    if not sizes.has(class.smallest) { continue }
    routes = @routes[class.first_route..class.end_route]
    total += routes[routes.partition_point(route => route.leaf < leaf)].visits
  }

  total
}
