#!/bin/sh
# Adds the package to a program that has `must only panic explicitly`. That program must be told of
# no unproved guard, and must have none of the package's claims to prove.
set -eu
package=$PWD
caller=$(mktemp -d)
trap 'rm -rf "$caller"' EXIT
cd "$caller"
stet new . tool empty
rm -f src/main.tests
stet add "$package" local/allockit
cat > src/main.stet <<'END'
must only panic explicitly

import local/allockit { build, guard, heap, stack }

fn main() {
  var allocator = build(guard(stack(:share(1))), 4096, id: 1)
  mark = allocator.mark()
  if allocator.allocate(Env.args().size) is some(block) {
    allocator.bytes(block).fill('x')
    allocator.check(block)
    Console.print(allocator.supplier_of(block))
    allocator.free(allocator.shrink(block, 0))
  }

  allocator.rewind(mark)
  allocator.reset()
  Console.print(allocator.report())

  other = build(heap(:share(1), name: "heap"), 4096, id: 2)
  if other.gaps_of("heap") is some(gaps) { Console.print("{gaps.largest}") }
}
END
stet prove > report.txt 2>&1 || { cat report.txt; exit 1; }
! grep -E 'unproved|claim' report.txt
