// The history that the usage counts are proved against. No build keeps it.
import ./outline { Sizes }

// `leaf` is the one that served it, or the number of leaves if it was refused.
pub data Request { size: Size, leaf: Size }

// Counts the requests of some sizes that no leaf before this one served.
pub spec fn reaching(requests: [Request], leaf: Int, sizes: Sizes) -> Int {
  opaque

  claim 0 <= result <= requests.size

  requests.count(request => sizes.has(request.size) and request.leaf >= leaf)
}

// Counts the requests that the leaves from first up to end served.
pub spec fn served_by(requests: [Request], first: Int, end: Int) -> Int {
  requests.count(request => first <= request.leaf < end)
}

// Each request went to a leaf that serves its size, or was refused.
pub spec fn are_served(requests: [Request], served: [Sizes]) -> Bool {
  every request in requests {
    request.leaf == served.size
      or (request.leaf < served.size and served[request.leaf].has(request.size))
  }
}

// The count is the same on both sides of leaves that serve none of the sizes.
pub proof fn reaching_skips(
  requests: [Request],
  served: [Sizes],
  from: Int,
  to: Int,
  sizes: Sizes,
) {
  require are_served(requests, served), 0 <= from <= to <= served.size
  require every leaf in from..to { served[leaf].misses(sizes) }
  claim reaching(requests, from, sizes) == reaching(requests, to, sizes)
}

// The count for some sizes can be added up a class at a time.
pub proof fn reaching_adds_class(requests: [Request], leaf: Int, sizes: Sizes, class: Sizes) {
  require 0 <= class.low <= class.high, sizes.covers(class) or sizes.misses(class)
  claim reaching(requests, leaf, sizes.up_to(class.high))
    == reaching(requests, leaf, sizes.up_to(class.low - 1))
      + if sizes.covers(class) { reaching(requests, leaf, class) } else { 0 }
}

pub proof fn reaching_first_leaf(requests: [Request], served: [Sizes], sizes: Sizes) {
  require are_served(requests, served), served.size > 0, sizes.covers(served[0])
  claim reaching(requests, 0, sizes)
    == requests.count(request => request.leaf == 0) + reaching(requests, 1, sizes)
}

// The requests that reach some leaves, and not the one after them, are those that they served.
pub proof fn reaching_falls_by_those_served(
  requests: [Request],
  served: [Sizes],
  from: Int,
  to: Int,
  sizes: Sizes,
) {
  require are_served(requests, served), 0 <= from <= to <= served.size
  require every leaf in from..to { sizes.covers(served[leaf]) }
  claim reaching(requests, from, sizes)
    == reaching(requests, to, sizes) + requests.count(request => from <= request.leaf < to)
}
