import ./helpers { must }

test "a pool hands out each of its blocks, and then refuses" {
  var pool = Pool.new(100, 24, 3)
  expect pool.allocate(24, 1)?.offset == 100
  expect pool.allocate(0, 2)?.offset == 124
  expect pool.allocate(5, 3)?.offset == 148
  expect pool.allocate(5, 4) is none
}

test "freed blocks are reused at once, the latest first" {
  var pool = Pool.new(0, 8, 3)
  first = must(pool.allocate(8, 1))
  second = must(pool.allocate(8, 2))
  pool.free(first)
  pool.free(second)
  expect pool.allocate(8, 3)?.offset == second.offset
  expect pool.allocate(8, 4)?.offset == first.offset
  expect pool.allocate(8, 5)?.offset == 16
  expect pool.allocate(8, 6) is none
}

test "a freed span isn't mistaken for the one that takes its block" {
  var pool = Pool.new(0, 8, 1)
  first = must(pool.allocate(8, 1))
  pool.free(first)
  expect not pool.holds(first)
  second = must(pool.allocate(8, 2))
  expect pool.holds(second) and not pool.holds(first)
}
