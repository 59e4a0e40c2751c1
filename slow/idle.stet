// Builds allocators, takes 16 bytes from each, and prints the peak resident memory in KiB. It needs
// Linux. slow/memory.sh runs it.
import allockit { Allocator, Part, build, heap, pool, stack }
import io

fn number(text: Str) -> Size {
  Size.of(text.to_int() else -1) else panic("'{text}' isn't a size")
}

fn leaf(kind: Str) -> Part {
  match kind {
    "heap" => heap(:share(1))
    "limited-heap" => heap(:share(1), max_blocks: 1024)
    "stack" => stack(:share(1))
    "pool" => pool(16, :share(1))
    else => panic("'{kind}' isn't a kind of part")
  }
}

fn peak_kib() -> Size {
  status = io.read("/proc/self/status").utf8_lossy()
  line = status.lines().first_where(each => each.starts_with("VmHWM:")) else panic("no peak")
  number(line.words().get(1) else panic("the peak has no number"))
}

fn main() {
  [kind, room, count] = Env.args() else panic("usage: idle KIND ROOM COUNT")
  var allocators = List<Allocator>()
  for id in 0..number(count) {
    var allocator = build(leaf(kind), number(room), id: u32(id))
    block = allocator.allocate(16) else panic("refused")
    allocator.bytes(block).fill(1)
    allocators.push(allocator)
  }

  Console.print("{peak_kib()} KiB for {allocators.size}")
}
