// Works out how many requests reached a part, from the visits to the table's routes.
part of dispatch

// Counts the requests of some sizes that no leaf before this one served.
internal fn Table.requests_reaching(self, leaf: Size, sizes: Sizes) -> Int {
  proved require leaf <= @served.size and @can_count(sizes)
  proved require @history.size <= Int.max_value()
  proved require leaf > 0 or not @has_front or sizes.covers(@served[0])
  claim result == reaching(@history, leaf, sizes)

  spec routed = max(leaf, Int(@has_front))
  from_front = if leaf == 0 { @front_answers } else { 0 }

  // The front's answers reach no route, so they're counted apart.
  proof if leaf < routed { reaching_first_leaf(@history, @served, sizes) }
  var total = 0
  for index, class in @classes {
    invariant total == reaching(
      @history,
      routed,
      sizes.up_to(if index == 0 { -1 } else { @classes[index - 1].sizes.high }),
    )

    // A class is wholly inside the sizes or wholly outside them.
    proof reaching_adds_class(@history, routed, sizes, class.sizes)
    if sizes.covers(class.sizes) { total += @visits_from(class, leaf) }
  }

  from_front + total
}

// The visits to a class's first route that isn't to an earlier leaf than this one.
fn Table.visits_from(self, class: Class, leaf: Size) -> Int {
  proved require leaf <= @served.size and class.is_run_of(@routes, Int(@has_front), @served.size)
  claim result == reaching(@history, max(leaf, Int(@has_front)), class.sizes)

  at = class.first_route
    + @routes[class.first_route..class.end_route].partition_point(route => route.leaf < leaf)
  proof reaching_skips(
    @history,
    @served,
    @routes[at].first_untried,
    max(leaf, Int(@has_front)),
    class.sizes,
  )
  @routes[at].visits
}

// The arguments of one call of requests_reaching.
pub data Reach { leaf: Size, sizes: Sizes }

// Makes many such counts in one pass over the routes. A large table doesn't fit in the cache, so a
// search of it for each count would spend nearly all its time waiting for memory.
internal fn Table.requests_reaching_each(self, reaches: [Reach]) -> List<Int> {
  proved require every reach in reaches { @can_count_reach(reach) }
  proved require @history.size <= Int.max_value()
  claim result.size == reaches.size
  claim every at, reach in reaches { result[at] == reaching(@history, reach.leaf, reach.sizes) }

  var totals = List.filled(reaches.size, 0)
  for index, class in @classes {
    invariant totals.size == reaches.size and every at, reach in reaches {
      totals[at]
        == @routed_up_to(reach, if index == 0 { -1 } else { @classes[index - 1].sizes.high })
    }

    @add_visits(class, reaches, edit totals)
  }

  // The front's answers reach no route, so they're counted apart.
  List.filled_by(reaches.size, at => {
    proof if reaches[at].leaf < Int(@has_front) {
      reaching_first_leaf(@history, @served, reaches[at].sizes)
    }

    totals[at] + if reaches[at].leaf == 0 { @front_answers } else { 0 }
  })
}

fn Table.add_visits(self, class: Class, reaches: [Reach], edit totals: [Int]) {
  proved require class.is_run_of(@routes, Int(@has_front), @served.size)
  proved require 0 <= class.sizes.low <= class.sizes.high and @history.size <= Int.max_value()
  proved require totals.size == reaches.size and every at, reach in reaches {
    reach.leaf <= @served.size
      and (reach.sizes.covers(class.sizes) or reach.sizes.misses(class.sizes))
      and totals[at] == @routed_up_to(reach, class.sizes.low - 1)
  }

  claim every at, reach in reaches { totals[at] == @routed_up_to(reach, class.sizes.high) }

  visits = @visits_from_each_leaf(class)
  for at, reach in reaches {
    invariant every done in 0..at {
      totals[done] == @routed_up_to(reaches[done], class.sizes.high)
    }

    invariant every later in at..reaches.size { totals[later] == (old totals)[later] }

    proof reaching_adds_class(@history, max(reach.leaf, Int(@has_front)), reach.sizes, class.sizes)
    if reach.sizes.covers(class.sizes) { totals[at] += visits[reach.leaf] }
  }
}

// Has what visits_from gives for each leaf, and for the number of leaves.
fn Table.visits_from_each_leaf(self, class: Class) -> List<Int> {
  proved require class.is_run_of(@routes, Int(@has_front), @served.size)
  claim result.size == @served.size + 1
  claim every leaf, count in result {
    count == reaching(@history, max(leaf, Int(@has_front)), class.sizes)
  }

  leaf_count = Int(@routes[class.end_route - 1].leaf)
  var visits = List.filled(leaf_count + 1, 0), at = class.first_route
  for leaf in 0..visits.size {
    invariant class.first_route <= at < class.end_route
    invariant @routes[at].first_untried <= max(leaf, Int(@has_front))
      and leaf <= @routes[at].leaf + 1

    if @routes[at].leaf < leaf { at += 1 }
    proof reaching_skips(
      @history,
      @served,
      @routes[at].first_untried,
      max(leaf, Int(@has_front)),
      class.sizes,
    )
    visits[leaf] = @routes[at].visits
  }

  visits
}

// How many of the requests for a reach's sizes, up to `high`, came to its leaf by a route.
spec fn Table.routed_up_to(self, reach: Reach, high: Int) -> Int {
  reaching(@history, max(reach.leaf, Int(@has_front)), Sizes {
    low: reach.sizes.low,
    high: min(reach.sizes.high, high),
  })
}

// Such sizes begin and end where classes do.
pub spec fn Table.can_count(self, sizes: Sizes) -> Bool {
  (any served in @served { served.low == sizes.low })
    and (sizes.high == Size.largest() or any served in @served { served.low == sizes.high + 1 })
}

pub spec fn Table.can_count_reach(self, reach: Reach) -> Bool {
  opaque
  reach.leaf <= @served.size
    and @can_count(reach.sizes)
    and (reach.leaf > 0 or not @has_front or reach.sizes.covers(@served[0]))
}
