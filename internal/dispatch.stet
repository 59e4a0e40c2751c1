// The table that takes the tree's place at run time. The sizes are cut into classes that the tree
// treats alike, and each class has a run of routes: one to each leaf that serves it, in the order
// to try them, and then one that refuses.
//
// The first leaf can be a front, which is asked before the lookup and has no routes. That suits a
// stack at the head of a tree, which either serves most requests or is quick to refuse them.
part table_building, table_counting

import ./outline { FlatPart, Sizes, are_in_leaf_order }
import ./requests {
  Request, are_served, reaching, reaching_adds_class, reaching_first_leaf, reaching_skips,
  served_by,
}
import ./span { Serial, Span }
import ./supplier { Supplier }

// Sizes up to this find their routes by one lookup, if they aren't in the last class. The others
// take a binary search.
const largest_direct_size = 4096

type Route {
  leaf: u32,  // This is the number of leaves in a route that refuses.
  visits: Int = 0,
  // A request of these sizes comes here if no leaf before first_untried has served it.
  sizes: ProofOnly<Sizes>,
  first_untried: ProofOnly<Int>,
}

type Class { sizes: Sizes, first_route: Size, end_route: Size }

pub type Table {
  classes: List<Class>,
  direct: List<u32>,
  routes: List<Route>,
  front_limit: Int,  // The front serves the sizes below this. It's 0 if there's no front.
  pub readonly served: ProofOnly<List<Sizes>>,
  pub readonly has_front: ProofOnly<Bool>,
  pub readonly history: ProofOnly<List<Request>> = proof_only([]),
}
  claim if @has_front {
    @served.size > 0 and @served[0].low == 0 and @front_limit == @served[0].high + 1
  } else {
    @front_limit == 0
  }
  claim @served.size < 1 << 32 and are_linked(@routes, @served)
  claim every class in @classes { class.is_run_of(@routes, Int(@has_front), @served.size) }
  claim cover_every_size(@classes)
  claim every size, at in @direct { is_start(@routes, at, size, Int(@has_front)) }
  claim are_in_order(@routes) and every route in @routes { route.first_untried >= Int(@has_front) }
  claim every sizes in @served { is_edge(@classes, sizes.low) }
  // The counts are those of the requests so far.
  claim are_served(@history, @served)
  claim have_counted(@routes, @history)

fn search(classes: [Class], size: Size) -> Size {
  proved require cover_every_size(classes)
  claim any class in classes { class.sizes.has(size) and class.first_route == result }

  classes[classes.partition_point(class => class.sizes.low <= size) - 1].first_route
}

// Offers a request to each leaf that serves its size, in order, and returns the first that has
// room, with its span.
internal inline fn Table.dispatch(
  edit self,
  edit suppliers: List<Supplier>,
  size: Size,
  serial: Serial,
) -> (u32, Span)? {
  proved require @is_for(suppliers)
  proved require every supplier in suppliers { supplier.last_serial < serial }
  claim @served == old @served
    and @has_front == old @has_front
    and suppliers.size == old suppliers.size
  claim if result is none {
    identical(suppliers, old suppliers) and all_refuse(old suppliers, suppliers.size, size)
  }

  claim if result is some((leaf, span)) {
    leaf < suppliers.size
      and (old suppliers)[leaf].can_serve(size)
      and all_refuse(old suppliers, leaf, size)
      and (every other, supplier in suppliers {
        other == leaf or identical(supplier, (old suppliers)[other])
      })
      and suppliers[leaf].has_added(span, (old suppliers)[leaf])
      and span.size == size
      and span.serial == serial
  }

  claim @history
    == old @history
      + [Request { size, leaf: if result is some((leaf, _)) { leaf } else { suppliers.size } }]

  if size < @front_limit {
    edit front = suppliers.get(0) else panic("a front is the first leaf")
    if front.allocate(size, serial, is_front: true) is some(span) {
      @history = proof_only(@history + [Request { size, leaf: 0 }])
      proof front_visits_no_route(old self, size)
      return (0, span)
    }
  }

  var at: Int = if size < @direct.size { @direct[size] } else { search(@classes, size) }
  spec start = at
  loop {
    invariant identical(suppliers, old suppliers) and are_visited(old @routes, @routes, start, at)
    invariant start <= at < @routes.size
      and every passed in start..=at { @routes[passed].sizes.has(size) }
    invariant all_refuse(old suppliers, @routes[at].first_untried, size)

    edit route = @routes.get(at) else panic("a run of routes ends with one that refuses")
    route.visits += 1
    leaf = route.leaf

    // These steps keep the prover's search short.
    proof route_skips_only_refusers(old self, old suppliers, size, at)
    @history = proof_only(old @history + [Request { size, leaf }])
    proof visits_count_request(old self, @routes, size, start, at)
    if leaf >= suppliers.size { return none }
    if suppliers[leaf].allocate(size, serial, is_front: false) is some(span) { return (leaf, span) }
    at += 1
  }
}

pub spec fn Table.is_for(self, suppliers: [Supplier]) -> Bool {
  @served.size == suppliers.size
    and (every leaf, supplier in suppliers { supplier.placed.sizes() == @served[leaf] })
    and (not @has_front or suppliers[0].is_stack())
}

spec fn Route.skips_to_next_server(self, served: [Sizes]) -> Bool {
  0 <= @first_untried <= @leaf <= served.size
    and (every skipped in @first_untried..Int(@leaf) { served[skipped].misses(@sizes) })
    and (@leaf == served.size or served[@leaf].covers(@sizes))
}

// Each route that leads to a leaf is followed by the one to take if that leaf refuses.
spec fn are_linked(routes: [Route], served: [Sizes]) -> Bool {
  every at, route in routes {
    route.skips_to_next_server(served)
      and if route.leaf < served.size {
        at + 1 < routes.size
          and routes[at + 1].sizes == route.sizes
          and routes[at + 1].first_untried == route.leaf + 1
      }
  }
}

spec fn Class.is_run_of(self, routes: [Route], first_leaf: Int, leaf_count: Int) -> Bool {
  @first_route < @end_route <= routes.size
    and routes[@first_route].first_untried == first_leaf
    and routes[@end_route - 1].leaf == leaf_count
    and every at in @first_route..@end_route { routes[at].sizes == @sizes }
}

spec fn is_start(routes: [Route], at: Int, size: Int, first_leaf: Int) -> Bool {
  0 <= at < routes.size
    and routes[at].sizes.low <= size <= routes[at].sizes.high
    and routes[at].first_untried == first_leaf
}

spec fn cover_every_size(classes: [Class]) -> Bool {
  classes.size > 0
    and classes[0].sizes.low == 0
    and (every class in classes { 0 <= class.sizes.low <= class.sizes.high })
    and classes[classes.size - 1].sizes.high == Size.largest()
    and every at in 1..classes.size { classes[at].sizes.low == classes[at - 1].sizes.high + 1 }
}

spec fn is_edge(classes: [Class], size: Int) -> Bool {
  every class in classes { class.sizes.high < size or size <= class.sizes.low }
}

spec fn are_in_order(routes: [Route]) -> Bool {
  every later in 0..routes.size {
    every earlier in 0..later {
      routes[earlier].sizes.high < routes[later].sizes.low
        or (routes[earlier].sizes == routes[later].sizes
          and routes[earlier].leaf < routes[later].first_untried)
    }
  }
}

spec fn have_counted(routes: [Route], history: [Request]) -> Bool {
  every route in routes {
    route.visits == reaching(history, route.first_untried, route.sizes)
  }
}

// The routes from start up to end have had one more visit, and nothing else has changed.
spec fn are_visited(before: [Route], after: [Route], start: Int, end: Int) -> Bool {
  before.size == after.size and every at in 0..after.size {
    after[at].leaf == before[at].leaf
      and after[at].sizes == before[at].sizes
      and after[at].first_untried == before[at].first_untried
      and after[at].visits == before[at].visits + Int(start <= at < end)
  }
}

proof fn front_visits_no_route(table: Table, size: Size) {
  require table.has_front

  spec history = table.history + [Request { size, leaf: 0 }]
  claim have_counted(table.routes, history)
}

proof fn visits_count_request(table: Table, routes: [Route], size: Size, start: Int, last: Int) {
  require are_visited(table.routes, routes, start, last + 1), start <= last < routes.size
  require is_start(table.routes, start, size, Int(table.has_front))
  require every at in start..=last { routes[at].sizes.has(size) }

  spec request = Request { size, leaf: routes[last].leaf }
  claim have_counted(routes, table.history + [request])

  prove every at, route in table.routes {
    (start <= at <= last) == (route.sizes.has(size) and request.leaf >= route.first_untried)
  }
}

pub spec fn all_refuse(suppliers: [Supplier], end: Int, size: Size) -> Bool {
  opaque
  every leaf, supplier in suppliers { leaf >= end or not supplier.can_serve(size) }
}

proof fn route_skips_only_refusers(table: Table, suppliers: [Supplier], size: Size, at: Int) {
  require table.is_for(suppliers), 0 <= at < table.routes.size

  spec route = table.routes[at]

  require route.sizes.has(size), all_refuse(suppliers, route.first_untried, size)

  claim route.leaf <= suppliers.size and all_refuse(suppliers, route.leaf, size)
  claim if suppliers.get(route.leaf) is some(supplier) {
    supplier.placed.sizes().has(size)
      and (supplier.has_room_for(size) or all_refuse(suppliers, route.leaf + 1, size))
  }
}
