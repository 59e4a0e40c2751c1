// Builds allocators, takes 16 bytes from each, and prints the peak resident memory in KiB. It needs
// Linux. slow/memory.sh runs it.
import allockit { Allocator, Part, build, fallback, heap, pool, stack }
import io

fn number(text: Str) -> Size {
  Size.of(text.to_int() else -1) else panic("'{text}' isn't a size")
}

fn leaf(kind: Str) -> Part {
  match kind {
    "heap" => heap(:share(1))
    "limited-heap" => heap(:share(1), max_blocks: 1024)
    "stack" => stack(:share(1))
    "pool" => pool(16, :share(1))
    else => panic("'{kind}' isn't a kind of part")
  }
}

fn peak_kib() -> Size {
  status = io.read("/proc/self/status").utf8_lossy()
  line = status.lines().first_where(each => each.starts_with("VmHWM:")) else panic("no peak")
  number(line.words().get(1) else panic("the peak has no number"))
}

// The program ends up with `alive` allocators. Each build after those replaces one of them.
fn main() {
  [kind, room, leaves, alive, builds] =
    Env.args() else panic("usage: idle KIND ROOM LEAVES ALIVE BUILDS")
  var root = leaf(kind), allocators = List<Allocator>()
  for _ in 1..number(leaves) { root = fallback(root, leaf(kind)) }

  for id in 0..number(builds) {
    var allocator = build(root, number(leaves) * number(room), id: u32(id))
    block = allocator.allocate(16) else panic("refused")
    allocator.bytes(block).fill(1)
    if id < number(alive) {
      allocators.push(allocator)
    } else {
      allocators[id % allocators.size] = allocator
    }
  }

  Console.print("{peak_kib()} KiB for {allocators.size}")
}
