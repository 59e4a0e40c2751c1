import ../allockit { fallback, guard, pool, split, stack }

fn promises(root: Part, needs: Needs = Needs {}) -> Promises { Plan.of(root, 4096, needs).promises }

test "the whole has the alignment of its weakest leaf" {
  expect promises(pool(64, :share(1))).alignment == 64
  expect promises(pool(7, :share(1))).alignment == 1
  expect promises(fallback(stack(:bytes(64), alignment: 32), pool(48, :share(1)))).alignment == 16
  expect promises(split(8, pool(8, :share(1)), stack(:share(1)))).alignment == 8
}

test "a tree that can't deliver the declared alignment is rejected" {
  root = fallback(stack(:bytes(64)), pool(24, :share(1), name: "odd"))
  expect promises(root, Needs { alignment: 8 }).alignment == 8
  expect promises(root, Needs { alignment: 16 }) fails :misaligned("odd", 8)
  expect promises(root, Needs { alignment: 32 }) fails :misaligned("stack #2", 16)
}

test "a guard shifts its blocks, and so limits their alignment" {
  inner = pool(64, :share(1), name: "inner")
  expect promises(guard(inner, 4), Needs { alignment: 16 }) fails :misaligned("inner", 4)
  expect promises(guard(guard(inner, 4), 12), Needs { alignment: 16 }).alignment == 16
}

test "guard bytes count toward the sizes that the parts inside see" {
  expect promises(guard(pool(64, :share(1)), 8)).max_size == 48
  expect promises(guard(pool(64, :share(1)), 32)).max_size == 0
  expect promises(guard(pool(64, :share(1)), 33)) fails :never_used("pool #2")
  expect promises(split(64, guard(pool(64, :share(1)), 8), stack(:share(1)))) fails :unserved_size(
    49
  )
  expect promises(guard(split(64, pool(64, :share(1)), pool(128, :share(1))), 8)).max_size == 112
}

test "a guard's width is checked" {
  expect promises(guard(stack(:share(1)), 0)) fails :zero_size("guard #1")
  expect promises(guard(guard(stack(:share(1))), Size.largest())) fails :no_room("guard #2")
}

test "the declared alignment has to be a power of two" {
  declared = each(0, 3, 24)
  root = pool(24, :share(1))
  expect promises(root, Needs { alignment: declared }) fails :bad_declared_alignment(_)
}

test "the largest size is the most that any leaf can serve" {
  root = fallback(stack(:bytes(512)), pool(64, :share(1)))
  expect promises(root, Needs { max_size: 512 }).max_size == 512
  expect promises(root, Needs { max_size: 513 }) fails :unserved_size(513)
}

test "a gap in the sizes is rejected, unless a fallback covers it" {
  gapped = split(64, pool(32, :share(1)), pool(128, :share(1)))
  expect promises(gapped) fails :unserved_size(33)
  expect promises(fallback(gapped, pool(63, :share(1)))) fails :unserved_size(64)
  expect promises(fallback(gapped, pool(64, :share(1)))).max_size == 128
}

test "the whole promises the operations that all of its leaves offer" {
  a_stack = stack(:share(1))
  a_pool = pool(64, :share(1))
  expect promises(fallback(a_stack, a_stack)).operations == [:rewind]
  expect promises(fallback(guard(a_pool), a_pool)).operations == [:reuse_at_once]
  expect promises(fallback(guard(a_stack), guard(a_pool))).operations == [:detect_overruns]
  expect promises(guard(a_stack)).operations == [:rewind, :detect_overruns]
  expect promises(fallback(a_stack, a_pool)).operations == []
}

test "a tree that lacks a declared operation is rejected" {
  root = guard(fallback(stack(:share(1), name: "a"), pool(64, :share(1), name: "b")))
  expect promises(root, Needs { operations: [:detect_overruns] }).operations == [:detect_overruns]
  expect promises(root, Needs { operations: [:rewind] }) fails :missing_operation("b", :rewind)
  expect promises(root, Needs {
    operations: [:detect_overruns, :reuse_at_once],
  }) fails :missing_operation("a", :reuse_at_once)
}

test "a misfit says what's wrong" {
  expect "{Misfit.misaligned("odd", 8)}" == "blocks from 'odd' can only have an alignment of 8"
}
