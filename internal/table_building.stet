// Builds the dispatch table, from the sizes that each leaf serves.
part of dispatch

// `served` has the sizes that each leaf serves.
pub fn Table.new(served: [Sizes], has_front: Bool = false) -> Table {
  require every sizes in served { 0 <= sizes.low <= sizes.high <= Size.largest() }
  require not has_front or (served.size > 0 and served[0].low == 0)
  claim result.served == served and result.has_front == has_front and result.history.is_empty()

  starts = class_starts(served)
  var classes = List<Class>(), routes = List<Route>()
  for index in 0..starts.size {
    classes.push(add_routes(edit routes, served, Int(has_front), class_at(starts, index)))
  }

  Table {
    direct: direct_lookup(classes),
    classes,
    routes,
    front_limit: if has_front { served[0].high + 1 } else { 0 },
    served: proof_only(served),
    has_front: proof_only(has_front),
  }
}

fn class_starts(served: [Sizes]) -> List<Size> {
  proved require every sizes in served { 0 <= sizes.low <= sizes.high <= Size.largest() }
  claim result.size > 0 and result[0] == 0
  claim every later in 0..result.size {
    every earlier in 0..later { result[earlier] < result[later] }
  }

  claim every sizes in served { has_edges(result, sizes) }

  var starts: List<Size> = [0]
  for sizes in served {
    starts.push(sizes.low)
    if sizes.high < Size.largest() { starts.push(sizes.high + 1) }
  }

  starts.sort()
  starts.dedup()
  starts
}

fn class_at(starts: [Size], index: Size) -> Sizes {
  require index < starts.size

  Sizes {
    low: starts[index],
    high: if index + 1 < starts.size { starts[index + 1] - 1 } else { Size.largest() },
  }
}

// Adds a class's run of routes, to the leaves from first_leaf on.
fn add_routes(edit routes: List<Route>, served: [Sizes], first_leaf: Size, sizes: Sizes) -> Class {
  proved require first_leaf <= served.size and are_linked(routes, served)
  proved require every each in served { each.covers(sizes) or each.misses(sizes) }
  proved require are_in_order(routes) and every route in routes { route.sizes.high < sizes.low }
  claim (old routes).is_prefix_of(routes) and are_linked(routes, served) and are_in_order(routes)
  claim every at in old routes.size..routes.size {
    routes[at].visits == 0 and routes[at].sizes == sizes and routes[at].first_untried >= first_leaf
  }

  claim result.sizes == sizes and result.is_run_of(routes, first_leaf, served.size)

  first_route = routes.size
  var untried: Size = first_leaf
  while untried <= served.size {
    invariant untried
      == if routes.size == first_route { first_leaf } else { routes[routes.size - 1].leaf + 1 }
    invariant every at in first_route..routes.size {
      routes[at].sizes == sizes
        and routes[at].visits == 0
        and first_leaf <= routes[at].first_untried
        and routes[at].leaf < untried
        and routes[at].skips_to_next_server(served)
        and routes[at].first_untried
          == if at == first_route { first_leaf } else { routes[at - 1].leaf + 1 }
    }

    leaf = next_server(served, untried, sizes)
    routes.push(Route {
      leaf: u32.of(leaf) else panic("a tree has under 2^32 leaves"),
      sizes: proof_only(sizes),
      first_untried: proof_only(untried),
    })

    untried = leaf + 1
  }

  Class { sizes, first_route, end_route: routes.size }
}

// Returns the number of leaves if there's none.
fn next_server(served: [Sizes], from: Size, sizes: Sizes) -> Size {
  require from <= served.size
  claim from <= result <= served.size and (result == served.size or served[result].covers(sizes))
  claim every leaf in from..result { not served[leaf].covers(sizes) }

  for leaf in from..served.size {
    if served[leaf].covers(sizes) { return leaf }
  }

  served.size
}

// It leaves out the last class, which has no end and is usually the sizes that nothing serves.
fn direct_lookup(classes: [Class]) -> List<u32> {
  proved require cover_every_size(classes)
  claim every size, at in result {
    any class in classes { class.sizes.has(size) and class.first_route == at }
  }

  var direct = List<u32>()
  for index in 0..classes.size - 1 {
    invariant direct.size >= min(classes[index].sizes.low, largest_direct_size + 1)

    class = classes[index]
    first_route = u32.of(class.first_route) else panic("a table has under 2^32 routes")
    direct.grow_to(min(class.sizes.high, largest_direct_size) + 1, first_route)
  }

  direct
}

spec fn has_edges(starts: [Int], sizes: Sizes) -> Bool {
  starts.has(sizes.low) and (sizes.high >= Size.largest() or starts.has(sizes.high + 1))
}
