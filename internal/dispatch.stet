// The table that takes the tree's place at run time. The sizes are cut into classes that the tree
// treats alike, and each class has a run of routes: one to each leaf that serves it, in the order
// to try them, and then one that refuses.
//
// The first leaf can be a front, which is asked before the lookup and has no routes. That suits a
// stack at the head of a tree, which either serves most requests or is quick to refuse them.
import ./outline { Sizes }

// Sizes up to this find their routes by one lookup, if they aren't in the last class. The others
// take a binary search.
const largest_direct_size = 4096

// `leaf` is the number of leaves in a route that refuses.
type Route { leaf: u32, visits: Int = 0 }

type Class { smallest: Size, first_route: Size, end_route: Size }

pub type Table {
  classes: List<Class>,
  direct: List<u32>,
  routes: List<Route>,
  front_limit: Int,  // The front serves the sizes below this. It's 0 if there's no front.
  front_answers: Int = 0,
}

// `served` has the sizes that each leaf serves. A front's have to start at 0.
pub fn Table.new(served: [Sizes], has_front: Bool = false) -> Table {
  front_limit = if has_front { served[0].high + 1 } else { 0 }
  var table = Table { classes: [], direct: [], routes: [], front_limit }
  for smallest in class_starts(served) {
    first_route = table.routes.size
    for leaf, sizes in served {
      if leaf == 0 and has_front { continue }
      if sizes.has(smallest) { table.routes.push(Route { leaf: u32(leaf) }) }
    }

    table.routes.push(Route { leaf: u32(served.size) })
    table.classes.push(Class { smallest, first_route, end_route: table.routes.size })
  }

  // The last class has no end, and is usually the sizes that nothing serves.
  for at in 1..table.classes.size {
    end = min(table.classes[at].smallest, largest_direct_size + 1)
    if end == table.direct.size { break }
    table.direct.grow_to(end, u32(table.classes[at - 1].first_route))
  }

  table
}

fn class_starts(served: [Sizes]) -> List<Size> {
  var starts: List<Size> = [0]
  for sizes in served {
    starts.push(sizes.low)
    if sizes.high < Size.largest() { starts.push(sizes.high + 1) }
  }

  starts.sort()
  starts.dedup()
  starts
}

fn search(classes: [Class], size: Size) -> Size {
  classes[classes.partition_point(class => class.smallest <= size) - 1].first_route
}

// Offers a request to each leaf that serves its size, in order, and returns the first answer. The
// caller passes the number of leaves, so that one test both ends the search and checks its index.
// `ask` is given a leaf, and whether that's the front.
pub inline fn Table.dispatch<Answer>(
  edit self,
  size: Size,
  leaf_count: Size,
  ask: fn(u32, Bool) -> Answer?,
) -> Answer? {
  if size < @front_limit and ask(0, true) is some(answer) {
    @front_answers += 1
    return answer
  }

  var at: Int = if size < @direct.size { @direct[size] } else { search(@classes, size) }
  loop {
    @routes[at].visits += 1
    leaf = @routes[at].leaf
    if leaf >= leaf_count { return none }
    if ask(leaf, false) is some(answer) { return answer }
    at += 1
  }
}

// Counts the requests of some sizes that no leaf before this one served. The sizes have to begin
// and end where classes do, as those of each part of the tree do. For the first leaf, they have to
// include all that it serves.
pub fn Table.requests_reaching(self, leaf: Size, sizes: Sizes) -> Int {
  var total = if leaf == 0 { @front_answers } else { 0 }
  for class in @classes {
    if not sizes.has(class.smallest) { continue }
    routes = @routes[class.first_route..class.end_route]
    total += routes[routes.partition_point(route => route.leaf < leaf)].visits
  }

  total
}
