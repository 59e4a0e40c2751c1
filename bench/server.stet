// Times a server's buffers, and then its scratch space. The checksums cover every offset, every
// byte that's read and every usage count, so two builds that print the same ones gave the same
// answers.
import allockit { Allocator, Block, Part, build, fallback, guard, pool, split, stack }
import random { Rng }

const long_lived_count = 100_000
const short_lived_count = 32
const requests_per_reading = 1_000_000
const requests_per_mark = 200

// Nine pools from 16 to 4,096 bytes. Each one's share is about twice what this load needs.
fn pools() -> Part {
  var root = guard(split(2048, pool(2048, :share(32)), pool(4096, :share(128))))
  for (size, share) in [(1024, 8), (512, 2), (256, 1), (128, 16), (64, 4), (32, 1), (16, 1)] {
    root = split(size, pool(size, :share(u32(share))), root)
  }

  root
}

fn draw_size(edit rng: Rng) -> Size {
  if rng.below(5) < 4 { 1 + rng.below(128) } else { 129 + rng.below(4000 - 128) }
}

fn new_buffer(edit allocator: Allocator, edit rng: Rng) -> Block {
  block = allocator.allocate(draw_size(edit rng)) else panic("the buffers ran out of room")
  allocator.bytes(block)[0] = u8.wrap(block.size)
  block
}

fn usage_checksum(allocator: Allocator) -> Int {
  allocator.usage().sum(used => {
    used.allocations + used.refusals + used.frees + used.live_bytes + used.high_water
  })
}

// Each new block takes the place of an old one: nine times in ten the oldest of a few short-lived
// blocks, and otherwise any of the long-lived ones.
fn buffers(requests: Int) -> Int {
  var allocator = build(fallback(stack(:bytes(64 << 10)), pools()), 256 << 20, id: 1)
  var rng = random.new(1), checksum = 0, oldest = 0
  var blocks = List.filled_by(short_lived_count + long_lived_count, _ => {
    new_buffer(edit allocator, edit rng)
  })

  for _ in 0..requests / requests_per_reading {
    for _ in 0..requests_per_reading {
      block = new_buffer(edit allocator, edit rng)
      var place = oldest
      if rng.below(10) == 0 {
        place = short_lived_count + rng.below(long_lived_count)
      } else {
        oldest = (oldest + 1) % short_lived_count
      }

      done = replace(edit blocks[place], block)
      checksum = checksum +% done.offset +% allocator.bytes(done)[0]
      allocator.free(done)
    }

    checksum = checksum +% usage_checksum(allocator)
  }

  checksum
}

fn scratch(requests: Int) -> Int {
  var allocator = build(fallback(stack(:bytes(16 << 10)), guard(stack(:share(1)))), 16 << 20, id: 1)
  var rng = random.new(2), checksum = 0
  for _ in 0..requests / requests_per_mark {
    mark = allocator.mark()
    for _ in 0..requests_per_mark {
      block = allocator.allocate(1 + rng.below(512)) else panic("the scratch ran out of room")
      checksum = checksum +% block.offset
    }

    allocator.rewind(mark)
  }

  checksum +% usage_checksum(allocator)
}

fn report(title: Str, start: MonotonicTime, requests: Int, checksum: Int) {
  seconds = (Clock.monotonic() - start).float_seconds()
  nanoseconds = seconds * 1e9 / F64(requests)
  Console.print("{title}: {seconds.to_fixed(2)} s, or {nanoseconds.to_fixed(1)} ns a request")
  Console.print("  checksum {checksum}")
}

fn main() {
  var start = Clock.monotonic()
  report("buffers", start, 200_000_000, buffers(200_000_000))
  start = Clock.monotonic()
  report("scratch", start, 100_000_000, scratch(100_000_000))
}
