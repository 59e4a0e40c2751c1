// Works out how many requests reached a part, from the visits to the table's routes.
part of dispatch

// Sets each part's count, in one pass over the table. A large table doesn't fit in the cache, so a
// pass for each part would spend nearly all its time waiting for memory. The requests that the
// first leaf served have to be passed in, since they reach no route if it's a front.
internal inline fn Table.count_reaching(
  self,
  parts: [FlatPart],
  served_first: Int,
  edit counts: [Int],
) {
  proved require are_in_leaf_order(parts) and every part in parts { @can_count(part) }
  proved require served_first == served_by(@history, 0, 1) and @history.size <= Int.max_value()
  proved require counts.size == parts.size and every count in counts { count == 0 }
  claim every at, part in parts {
    counts[at] == reaching(@history, part.first_leaf, part.sizes)
  }

  for index, class in @classes {
    invariant every at, part in parts {
      counts[at]
        == @routed_up_to(part, if index == 0 { -1 } else { @classes[index - 1].sizes.high })
    }

    @add_visits(class, parts, edit counts)
  }

  for at, part in parts {
    invariant every done in 0..at {
      counts[done] == reaching(@history, parts[done].first_leaf, parts[done].sizes)
    }

    invariant every later in at..parts.size {
      counts[later] == @routed_up_to(parts[later], Size.largest())
    }

    if part.first_leaf == 0 and @front_limit > 0 {
      proof reaching_first_leaf(@history, @served, part.sizes)
      counts[at] += served_first
    }
  }
}

// Adds one class's requests to the counts. It's wholly inside a part's sizes, or wholly outside.
inline fn Table.add_visits(self, class: Class, parts: [FlatPart], edit counts: [Int]) {
  proved require class.is_run_of(@routes, Int(@has_front), @served.size)
  proved require 0 <= class.sizes.low <= class.sizes.high and @history.size <= Int.max_value()
  proved require are_in_leaf_order(parts) and counts.size == parts.size
  proved require every at, part in parts {
    part.first_leaf <= @served.size
      and (part.sizes.covers(class.sizes) or part.sizes.misses(class.sizes))
      and counts[at] == @routed_up_to(part, class.sizes.low - 1)
  }

  claim every at, part in parts { counts[at] == @routed_up_to(part, class.sizes.high) }

  var route = class.first_route
  for at, part in parts {
    invariant class.first_route <= route < class.end_route
    invariant every done in 0..at { counts[done] == @routed_up_to(parts[done], class.sizes.high) }
    invariant every later in at..parts.size {
      counts[later] == (old counts)[later]
        and @routes[route].first_untried <= @first_routed_leaf(parts[later])
    }

    spec leaf = @first_routed_leaf(part)
    proof reaching_adds_class(@history, leaf, part.sizes, class.sizes)
    if not part.sizes.covers(class.sizes) { continue }
    route = @skip_routes(class, route, part.first_leaf)
    proof reaching_skips(@history, @served, @routes[route].first_untried, leaf, class.sizes)
    counts[at] += @routes[route].visits
  }
}

// Moves on from one of a class's routes, past those that lead to a leaf before this one.
inline fn Table.skip_routes(self, class: Class, from: Size, leaf: Size) -> Size {
  proved require class.is_run_of(@routes, Int(@has_front), @served.size)
  proved require class.first_route <= from < class.end_route and leaf <= @served.size
  claim from <= result < class.end_route and leaf <= @routes[result].leaf
  claim result == from or @routes[result].first_untried <= leaf

  // When every part is counted, each one's route is the last part's or the next.
  if @routes[from].leaf >= leaf { return from }
  if @routes[from + 1].leaf >= leaf { return from + 1 }
  from + @routes[from..class.end_route].partition_point(route => route.leaf < leaf)
}

spec fn Table.first_routed_leaf(self, part: FlatPart) -> Int {
  max(part.first_leaf, Int(@has_front))
}

// How many of the requests for a part's sizes, up to `high`, came to it by a route.
spec fn Table.routed_up_to(self, part: FlatPart, high: Int) -> Int {
  reaching(@history, @first_routed_leaf(part), Sizes {
    low: part.sizes.low,
    high: min(part.sizes.high, high),
  })
}

pub spec fn Table.can_count(self, part: FlatPart) -> Bool {
  opaque
  part.first_leaf < @served.size
    and @has_class_edges(part.sizes)
    and (part.first_leaf > 0 or part.sizes.covers(@served[0]))
}

// Such sizes begin and end where classes do.
pub spec fn Table.has_class_edges(self, sizes: Sizes) -> Bool {
  (any served in @served { served.low == sizes.low })
    and (sizes.high == Size.largest() or any served in @served { served.low == sizes.high + 1 })
}
