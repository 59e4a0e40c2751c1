// The table that takes the tree's place at run time. The sizes are cut into classes that the tree
// treats alike, and each class has a run of routes: one to each leaf that serves it, in the order
// to try them, and then one that refuses.
//
// The first leaf can be a front, which is asked before the lookup and has no routes. That suits a
// stack at the head of a tree, which either serves most requests or is quick to refuse them.
import ./outline { Sizes }
import ./requests {
  Request, are_served, reaching, reaching_adds_class, reaching_first_leaf, reaching_skips,
}
import ./span { Serial, Span }
import ./supplier { Supplier }

// Sizes up to this find their routes by one lookup, if they aren't in the last class. The others
// take a binary search.
const largest_direct_size = 4096

type Route {
  leaf: u32,  // This is the number of leaves in a route that refuses.
  visits: Int = 0,
  // A request of these sizes comes here if no leaf before first_untried has served it.
  sizes: ProofOnly<Sizes>,
  first_untried: ProofOnly<Int>,
}

type Class { sizes: Sizes, first_route: Size, end_route: Size }

pub type Table {
  classes: List<Class>,
  direct: List<u32>,
  routes: List<Route>,
  front_limit: Int,  // The front serves the sizes below this. It's 0 if there's no front.
  front_answers: Int = 0,
  pub readonly served: ProofOnly<List<Sizes>>,
  pub readonly has_front: ProofOnly<Bool>,
  pub readonly history: ProofOnly<List<Request>> = proof_only([]),
}
  claim if @has_front {
    @served.size > 0 and @served[0].low == 0 and @front_limit == @served[0].high + 1
  } else {
    @front_limit == 0
  }
  claim @served.size < 1 << 32 and are_linked(@routes, @served)
  claim every class in @classes { class.is_run_of(@routes, Int(@has_front), @served.size) }
  claim cover_every_size(@classes)
  claim every size, at in @direct { is_start(@routes, at, size, Int(@has_front)) }
  claim are_in_order(@routes) and every route in @routes { route.first_untried >= Int(@has_front) }
  claim every sizes in @served { is_edge(@classes, sizes.low) }
  // The counts are those of the requests so far.
  claim are_served(@history, @served)
  claim @front_answers == if @has_front { @history.count(request => request.leaf == 0) } else { 0 }
  claim have_counted(@routes, @history)

// `served` has the sizes that each leaf serves.
pub fn Table.new(served: [Sizes], has_front: Bool = false) -> Table {
  require every sizes in served { 0 <= sizes.low <= sizes.high <= Size.largest() }
  require not has_front or (served.size > 0 and served[0].low == 0)
  claim result.served == served and result.has_front == has_front and result.history.is_empty()

  starts = class_starts(served)
  var classes = List<Class>(), routes = List<Route>()
  for index in 0..starts.size {
    classes.push(add_routes(edit routes, served, Int(has_front), class_at(starts, index)))
  }

  Table {
    direct: direct_lookup(classes),
    classes,
    routes,
    front_limit: if has_front { served[0].high + 1 } else { 0 },
    served: proof_only(served),
    has_front: proof_only(has_front),
  }
}

fn class_starts(served: [Sizes]) -> List<Size> {
  proved require every sizes in served { 0 <= sizes.low <= sizes.high <= Size.largest() }
  claim result.size > 0 and result[0] == 0
  claim every later in 0..result.size {
    every earlier in 0..later { result[earlier] < result[later] }
  }

  claim every sizes in served { has_edges(result, sizes) }

  var starts: List<Size> = [0]
  for sizes in served {
    starts.push(sizes.low)
    if sizes.high < Size.largest() { starts.push(sizes.high + 1) }
  }

  starts.sort()
  starts.dedup()
  starts
}

fn class_at(starts: [Size], index: Size) -> Sizes {
  require index < starts.size

  Sizes {
    low: starts[index],
    high: if index + 1 < starts.size { starts[index + 1] - 1 } else { Size.largest() },
  }
}

// Adds a class's run of routes, to the leaves from first_leaf on.
fn add_routes(edit routes: List<Route>, served: [Sizes], first_leaf: Size, sizes: Sizes) -> Class {
  proved require first_leaf <= served.size and are_linked(routes, served)
  proved require every each in served { each.covers(sizes) or each.misses(sizes) }
  proved require are_in_order(routes) and every route in routes { route.sizes.high < sizes.low }
  claim (old routes).is_prefix_of(routes) and are_linked(routes, served) and are_in_order(routes)
  claim every at in old routes.size..routes.size {
    routes[at].visits == 0 and routes[at].sizes == sizes and routes[at].first_untried >= first_leaf
  }

  claim result.sizes == sizes and result.is_run_of(routes, first_leaf, served.size)

  first_route = routes.size
  var untried: Size = first_leaf
  while untried <= served.size {
    invariant untried
      == if routes.size == first_route { first_leaf } else { routes[routes.size - 1].leaf + 1 }
    invariant every at in first_route..routes.size {
      routes[at].sizes == sizes
        and routes[at].visits == 0
        and first_leaf <= routes[at].first_untried
        and routes[at].leaf < untried
        and routes[at].skips_to_next_server(served)
        and routes[at].first_untried
          == if at == first_route { first_leaf } else { routes[at - 1].leaf + 1 }
    }

    leaf = next_server(served, untried, sizes)
    routes.push(Route {
      leaf: u32.of(leaf) else panic("a tree has under 2^32 leaves"),
      sizes: proof_only(sizes),
      first_untried: proof_only(untried),
    })

    untried = leaf + 1
  }

  Class { sizes, first_route, end_route: routes.size }
}

// Returns the number of leaves if there's none.
fn next_server(served: [Sizes], from: Size, sizes: Sizes) -> Size {
  require from <= served.size
  claim from <= result <= served.size and (result == served.size or served[result].covers(sizes))
  claim every leaf in from..result { not served[leaf].covers(sizes) }

  for leaf in from..served.size {
    if served[leaf].covers(sizes) { return leaf }
  }

  served.size
}

// It leaves out the last class, which has no end and is usually the sizes that nothing serves.
fn direct_lookup(classes: [Class]) -> List<u32> {
  proved require cover_every_size(classes)
  claim every size, at in result {
    any class in classes { class.sizes.has(size) and class.first_route == at }
  }

  var direct = List<u32>()
  for index in 0..classes.size - 1 {
    invariant direct.size >= min(classes[index].sizes.low, largest_direct_size + 1)

    class = classes[index]
    first_route = u32.of(class.first_route) else panic("a table has under 2^32 routes")
    direct.grow_to(min(class.sizes.high, largest_direct_size) + 1, first_route)
  }

  direct
}

fn search(classes: [Class], size: Size) -> Size {
  proved require cover_every_size(classes)
  claim any class in classes { class.sizes.has(size) and class.first_route == result }

  classes[classes.partition_point(class => class.sizes.low <= size) - 1].first_route
}

// Offers a request to each leaf that serves its size, in order, and returns the first that has
// room, with its span.
internal inline fn Table.dispatch(
  edit self,
  edit suppliers: List<Supplier>,
  size: Size,
  serial: Serial,
) -> (u32, Span)? {
  proved require @is_for(suppliers)
  proved require every supplier in suppliers { supplier.last_serial < serial }
  claim @served == old @served
    and @has_front == old @has_front
    and suppliers.size == old suppliers.size
  claim if result is none {
    identical(suppliers, old suppliers) and all_refuse(old suppliers, suppliers.size, size)
  }

  claim if result is some((leaf, span)) {
    leaf < suppliers.size
      and (old suppliers)[leaf].can_serve(size)
      and all_refuse(old suppliers, leaf, size)
      and (every other, supplier in suppliers {
        other == leaf or identical(supplier, (old suppliers)[other])
      })
      and suppliers[leaf].has_added(span, (old suppliers)[leaf])
      and span.size == size
      and span.serial == serial
  }

  claim @history
    == old @history
      + [Request { size, leaf: if result is some((leaf, _)) { leaf } else { suppliers.size } }]

  if size < @front_limit {
    edit front = suppliers.get(0) else panic("a front is the first leaf")
    if front.allocate(size, serial, is_front: true) is some(span) {
      @front_answers += 1
      @history = proof_only(@history + [Request { size, leaf: 0 }])
      proof front_visits_no_route(old self, size)
      return (0, span)
    }
  }

  var at: Int = if size < @direct.size { @direct[size] } else { search(@classes, size) }
  spec start = at
  loop {
    invariant identical(suppliers, old suppliers) and are_visited(old @routes, @routes, start, at)
    invariant start <= at < @routes.size
      and every passed in start..=at { @routes[passed].sizes.has(size) }
    invariant all_refuse(old suppliers, @routes[at].first_untried, size)

    edit route = @routes.get(at) else panic("a run of routes ends with one that refuses")
    route.visits += 1
    leaf = route.leaf

    // These steps keep the prover's search short.
    proof route_skips_only_refusers(old self, old suppliers, size, at)
    @history = proof_only(old @history + [Request { size, leaf }])
    proof visits_count_request(old self, @routes, size, start, at)
    if leaf >= suppliers.size { return none }
    if suppliers[leaf].allocate(size, serial, is_front: false) is some(span) { return (leaf, span) }
    at += 1
  }
}

// Counts the requests of some sizes that no leaf before this one served.
internal fn Table.requests_reaching(self, leaf: Size, sizes: Sizes) -> Int {
  proved require leaf <= @served.size and @can_count(sizes)
  proved require @history.size <= Int.max_value()
  proved require leaf > 0 or not @has_front or sizes.covers(@served[0])
  claim result == reaching(@history, leaf, sizes)

  spec routed = max(leaf, Int(@has_front))
  from_front = if leaf == 0 { @front_answers } else { 0 }

  // The front's answers reach no route, so they're counted apart.
  proof if leaf < routed { reaching_first_leaf(@history, @served, sizes) }
  var total = 0
  for index, class in @classes {
    invariant total == reaching(
      @history,
      routed,
      sizes.up_to(if index == 0 { -1 } else { @classes[index - 1].sizes.high }),
    )

    // A class is wholly inside the sizes or wholly outside them.
    proof reaching_adds_class(@history, routed, sizes, class.sizes)
    if sizes.covers(class.sizes) { total += @visits_from(class, leaf) }
  }

  from_front + total
}

// The visits to a class's first route that isn't to an earlier leaf than this one.
fn Table.visits_from(self, class: Class, leaf: Size) -> Int {
  proved require leaf <= @served.size and class.is_run_of(@routes, Int(@has_front), @served.size)
  claim result == reaching(@history, max(leaf, Int(@has_front)), class.sizes)

  at = class.first_route
    + @routes[class.first_route..class.end_route].partition_point(route => route.leaf < leaf)
  proof reaching_skips(
    @history,
    @served,
    @routes[at].first_untried,
    max(leaf, Int(@has_front)),
    class.sizes,
  )
  @routes[at].visits
}

// The arguments of one call of requests_reaching.
pub data Reach { leaf: Size, sizes: Sizes }

// Makes many such counts in one pass over the routes. A large table doesn't fit in the cache, so a
// search of it for each count would spend nearly all its time waiting for memory.
internal fn Table.requests_reaching_each(self, reaches: [Reach]) -> List<Int> {
  proved require every reach in reaches { @can_count_reach(reach) }
  proved require @history.size <= Int.max_value()
  claim result.size == reaches.size
  claim every at, reach in reaches { result[at] == reaching(@history, reach.leaf, reach.sizes) }

  var totals = List.filled(reaches.size, 0)
  for index, class in @classes {
    invariant totals.size == reaches.size and every at, reach in reaches {
      totals[at]
        == @routed_up_to(reach, if index == 0 { -1 } else { @classes[index - 1].sizes.high })
    }

    @add_visits(class, reaches, edit totals)
  }

  // The front's answers reach no route, so they're counted apart.
  List.filled_by(reaches.size, at => {
    proof if reaches[at].leaf < Int(@has_front) {
      reaching_first_leaf(@history, @served, reaches[at].sizes)
    }

    totals[at] + if reaches[at].leaf == 0 { @front_answers } else { 0 }
  })
}

fn Table.add_visits(self, class: Class, reaches: [Reach], edit totals: [Int]) {
  proved require class.is_run_of(@routes, Int(@has_front), @served.size)
  proved require 0 <= class.sizes.low <= class.sizes.high and @history.size <= Int.max_value()
  proved require totals.size == reaches.size and every at, reach in reaches {
    reach.leaf <= @served.size
      and (reach.sizes.covers(class.sizes) or reach.sizes.misses(class.sizes))
      and totals[at] == @routed_up_to(reach, class.sizes.low - 1)
  }

  claim every at, reach in reaches { totals[at] == @routed_up_to(reach, class.sizes.high) }

  visits = @visits_from_each_leaf(class)
  for at, reach in reaches {
    invariant every done in 0..at {
      totals[done] == @routed_up_to(reaches[done], class.sizes.high)
    }

    invariant every later in at..reaches.size { totals[later] == (old totals)[later] }

    proof reaching_adds_class(@history, max(reach.leaf, Int(@has_front)), reach.sizes, class.sizes)
    if reach.sizes.covers(class.sizes) { totals[at] += visits[reach.leaf] }
  }
}

// Has what visits_from gives for each leaf, and for the number of leaves.
fn Table.visits_from_each_leaf(self, class: Class) -> List<Int> {
  proved require class.is_run_of(@routes, Int(@has_front), @served.size)
  claim result.size == @served.size + 1
  claim every leaf, count in result {
    count == reaching(@history, max(leaf, Int(@has_front)), class.sizes)
  }

  leaf_count = Int(@routes[class.end_route - 1].leaf)
  var visits = List.filled(leaf_count + 1, 0), at = class.first_route
  for leaf in 0..visits.size {
    invariant class.first_route <= at < class.end_route
    invariant @routes[at].first_untried <= max(leaf, Int(@has_front))
      and leaf <= @routes[at].leaf + 1

    if @routes[at].leaf < leaf { at += 1 }
    proof reaching_skips(
      @history,
      @served,
      @routes[at].first_untried,
      max(leaf, Int(@has_front)),
      class.sizes,
    )
    visits[leaf] = @routes[at].visits
  }

  visits
}

// How many of the requests for a reach's sizes, up to `high`, came to its leaf by a route.
spec fn Table.routed_up_to(self, reach: Reach, high: Int) -> Int {
  reaching(@history, max(reach.leaf, Int(@has_front)), Sizes {
    low: reach.sizes.low,
    high: min(reach.sizes.high, high),
  })
}

// Such sizes begin and end where classes do.
pub spec fn Table.can_count(self, sizes: Sizes) -> Bool {
  (any served in @served { served.low == sizes.low })
    and (sizes.high == Size.largest() or any served in @served { served.low == sizes.high + 1 })
}

pub spec fn Table.can_count_reach(self, reach: Reach) -> Bool {
  opaque
  reach.leaf <= @served.size
    and @can_count(reach.sizes)
    and (reach.leaf > 0 or not @has_front or reach.sizes.covers(@served[0]))
}

pub spec fn Table.is_for(self, suppliers: [Supplier]) -> Bool {
  @served.size == suppliers.size
    and (every leaf, supplier in suppliers { supplier.placed.sizes() == @served[leaf] })
    and (not @has_front or suppliers[0].is_stack())
}

spec fn Route.skips_to_next_server(self, served: [Sizes]) -> Bool {
  0 <= @first_untried <= @leaf <= served.size
    and (every skipped in @first_untried..Int(@leaf) { served[skipped].misses(@sizes) })
    and (@leaf == served.size or served[@leaf].covers(@sizes))
}

// Each route that leads to a leaf is followed by the one to take if that leaf refuses.
spec fn are_linked(routes: [Route], served: [Sizes]) -> Bool {
  every at, route in routes {
    route.skips_to_next_server(served)
      and if route.leaf < served.size {
        at + 1 < routes.size
          and routes[at + 1].sizes == route.sizes
          and routes[at + 1].first_untried == route.leaf + 1
      }
  }
}

spec fn Class.is_run_of(self, routes: [Route], first_leaf: Int, leaf_count: Int) -> Bool {
  @first_route < @end_route <= routes.size
    and routes[@first_route].first_untried == first_leaf
    and routes[@end_route - 1].leaf == leaf_count
    and every at in @first_route..@end_route { routes[at].sizes == @sizes }
}

spec fn is_start(routes: [Route], at: Int, size: Int, first_leaf: Int) -> Bool {
  0 <= at < routes.size
    and routes[at].sizes.low <= size <= routes[at].sizes.high
    and routes[at].first_untried == first_leaf
}

spec fn cover_every_size(classes: [Class]) -> Bool {
  classes.size > 0
    and classes[0].sizes.low == 0
    and (every class in classes { 0 <= class.sizes.low <= class.sizes.high })
    and classes[classes.size - 1].sizes.high == Size.largest()
    and every at in 1..classes.size { classes[at].sizes.low == classes[at - 1].sizes.high + 1 }
}

spec fn has_edges(starts: [Int], sizes: Sizes) -> Bool {
  starts.has(sizes.low) and (sizes.high >= Size.largest() or starts.has(sizes.high + 1))
}

spec fn is_edge(classes: [Class], size: Int) -> Bool {
  every class in classes { class.sizes.high < size or size <= class.sizes.low }
}

spec fn are_in_order(routes: [Route]) -> Bool {
  every later in 0..routes.size {
    every earlier in 0..later {
      routes[earlier].sizes.high < routes[later].sizes.low
        or (routes[earlier].sizes == routes[later].sizes
          and routes[earlier].leaf < routes[later].first_untried)
    }
  }
}

spec fn have_counted(routes: [Route], history: [Request]) -> Bool {
  every route in routes {
    route.visits == reaching(history, route.first_untried, route.sizes)
  }
}

// The routes from start up to end have had one more visit, and nothing else has changed.
spec fn are_visited(before: [Route], after: [Route], start: Int, end: Int) -> Bool {
  before.size == after.size and every at in 0..after.size {
    after[at].leaf == before[at].leaf
      and after[at].sizes == before[at].sizes
      and after[at].first_untried == before[at].first_untried
      and after[at].visits == before[at].visits + Int(start <= at < end)
  }
}

proof fn front_visits_no_route(table: Table, size: Size) {
  require table.has_front

  spec history = table.history + [Request { size, leaf: 0 }]
  claim have_counted(table.routes, history)
}

proof fn visits_count_request(table: Table, routes: [Route], size: Size, start: Int, last: Int) {
  require are_visited(table.routes, routes, start, last + 1), start <= last < routes.size
  require is_start(table.routes, start, size, Int(table.has_front))
  require every at in start..=last { routes[at].sizes.has(size) }

  spec request = Request { size, leaf: routes[last].leaf }
  claim have_counted(routes, table.history + [request])

  prove every at, route in table.routes {
    (start <= at <= last) == (route.sizes.has(size) and request.leaf >= route.first_untried)
  }
}

pub spec fn all_refuse(suppliers: [Supplier], end: Int, size: Size) -> Bool {
  opaque
  every leaf, supplier in suppliers { leaf >= end or not supplier.can_serve(size) }
}

proof fn route_skips_only_refusers(table: Table, suppliers: [Supplier], size: Size, at: Int) {
  require table.is_for(suppliers), 0 <= at < table.routes.size

  spec route = table.routes[at]

  require route.sizes.has(size), all_refuse(suppliers, route.first_untried, size)

  claim route.leaf <= suppliers.size and all_refuse(suppliers, route.leaf, size)
  claim if suppliers.get(route.leaf) is some(supplier) {
    supplier.placed.sizes().has(size)
      and (supplier.has_room_for(size) or all_refuse(suppliers, route.leaf + 1, size))
  }
}
