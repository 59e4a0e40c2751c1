// Cuts a heap's room into runs, which are the bytes that its spans take, and the gaps between them.
//
// Each run is in a slot, and the slots are linked in a ring in the order of their runs. A
// slot also has the gap just below its run, which may be empty. So a run starts where its own gap
// ends, and ends where the next slot's gap starts.
import ./byte_range { ByteRange }
import ./gap_index { GapIndex }

// This slot closes the ring. It has the gap at the top of the room, and no run.
const top = 0

pub const nothing = ByteRange { start: 0, end: 0 }

type Neighbors { below: Size, above: Size }

pub type Tiling {
  pub readonly room: ByteRange,
  pub readonly gaps: GapIndex,
  ring: List<Neighbors>,
  // Each slot's run, which is `nothing` if the slot is vacant.
  pub readonly runs: ProofOnly<List<ByteRange>>,
}
  claim @room.size() > 0 and @ring.size > 0 and @ring.size == @runs.size == @gaps.all().size
  claim @runs[top] == nothing
  claim every slot in 0..@ring.size {
    if @is_in_ring(slot) {
      @is_linked(slot)
    } else {
      @runs[slot] == nothing and @gap(slot).size() == 0
    }
  }
  // No slot's gap and run share a byte with another's.
  claim every a in 0..@ring.size {
    every b in 0..@ring.size {
      if a != b and @is_in_ring(a) and @is_in_ring(b) {
        @end_of(a) <= @gap(b).start or @end_of(b) <= @gap(a).start
      }
    }
  }
  claim @runs.sum(run => run.size()) + @gaps.all().sum(gap => gap.size()) == @room.size()

// The runs go in the slots from 1 up to slot_count.
internal fn Tiling.new(room: ByteRange, slot_count: Size) -> Tiling {
  proved require room.size() > 0 and slot_count > 0
  claim result.room == room and result.runs.size == slot_count
  claim every run in result.runs { run == nothing }

  var gaps = GapIndex.new(slot_count)
  gaps.set(top, room)
  ring = List.filled(slot_count, Neighbors { below: top, above: top })
  Tiling { room, gaps, ring, runs: proof_only(ring.map(_ => nothing)) }
}

// Gives a vacant slot the low end of the gap that fits best, and returns where that starts.
internal fn Tiling.take_run(edit self, slot: Size, size: Size) -> Size? {
  proved require top < slot < @runs.size and @runs[slot] == nothing and size > 0
  claim @room == old @room
  claim (result is not none) == (old self).has_gap_for(size)
  claim if result is none { identical(self, old self) }
  claim if result is some(start) {
    (old self).is_best_fit(start, size)
      and @runs.size == old @runs.size
      and @runs[slot].start == start
      and @runs[slot].size() == size
      and @runs == (old @runs).with_item_at(slot, @runs[slot])
  }

  claim if result is some(start) { (old self).is_above_a_run(start) }

  above = try @gaps.best_fit(size)
  gap = @gaps.at(above)
  end = Size.of(gap.start + size) else panic("a run that fits ends inside its gap")
  below = neighbors_of(@ring, above).below
  neighbors_of(edit @ring, slot) = Neighbors { below, above }
  neighbors_of(edit @ring, below).above = slot
  neighbors_of(edit @ring, above).below = slot
  @gaps.set(slot, ByteRange { start: gap.start, end: gap.start })
  @gaps.set(above, ByteRange { start: end, end: gap.end })
  @runs = proof_only(@runs.with_item_at(slot, ByteRange { start: gap.start, end }))
  gap.start
}

// Makes one gap of a slot's run and the gaps on both sides of it.
internal fn Tiling.give_back(edit self, slot: Size) {
  proved require slot < @runs.size and @runs[slot].size() > 0
  claim @room == old @room and @runs == (old @runs).with_item_at(slot, nothing)

  Neighbors { below, above } = neighbors_of(@ring, slot)
  joined = ByteRange { start: @gaps.at(slot).start, end: @gaps.at(above).end }
  neighbors_of(edit @ring, below).above = above
  neighbors_of(edit @ring, above).below = below
  @gaps.set(slot, nothing)
  @gaps.set(above, joined)
  @runs = proof_only(@runs.with_item_at(slot, nothing))
}

// Keeps the low end of a slot's run, and joins the rest to the gap above it.
internal fn Tiling.shorten(edit self, slot: Size, size: Size) {
  proved require slot < @runs.size and 0 < size <= @runs[slot].size()
  claim @room == old @room and @runs.size == old @runs.size
  claim @runs[slot].start == (old @runs)[slot].start and @runs[slot].size() == size
  claim @runs == (old @runs).with_item_at(slot, @runs[slot])

  start = @start_of(slot)
  end = Size.of(start + size) else panic("a shorter run ends inside the longer one")
  above = neighbors_of(@ring, slot).above
  @gaps.set(above, ByteRange { start: end, end: @gaps.at(above).end })
  @runs = proof_only(@runs.with_item_at(slot, ByteRange { start, end }))
}

pub fn Tiling.reset(edit self) {
  claim @room == old @room and @runs.size == old @runs.size
  claim every run in @runs { run == nothing }

  @gaps.clear()
  @gaps.set(top, @room)
  neighbors_of(edit @ring, top) = Neighbors { below: top, above: top }
  @runs = proof_only(@runs.map(_ => nothing))
}

// Where the run in a slot starts.
internal fn Tiling.start_of(self, slot: Size) -> Size {
  proved require slot < @runs.size and @runs[slot].size() > 0
  claim result == @runs[slot].start

  @gaps.at(slot).end
}

inline fn neighbors_of(ring: [Neighbors], slot: Size) -> edit Neighbors {
  ring.get(slot) else panic("each slot has a place in the ring")
}

// Whether these bytes are in the room, and no run takes any of them.
pub spec fn Tiling.is_free(self, bytes: ByteRange) -> Bool {
  @room.start <= bytes.start < bytes.end <= @room.end and every run in @runs {
    run == nothing or run.end <= bytes.start or bytes.end <= run.start
  }
}

// A gap is free, and can't be made any longer.
pub spec fn Tiling.is_gap(self, bytes: ByteRange) -> Bool {
  @is_free(bytes) and @is_above_a_run(bytes.start) and @is_below_a_run(bytes.end)
}

// The two ends of the room count too.
pub spec fn Tiling.is_above_a_run(self, at: Int) -> Bool {
  at == @room.start or any run in @runs { run != nothing and run.end == at }
}

spec fn Tiling.is_below_a_run(self, at: Int) -> Bool {
  at == @room.end or any run in @runs { run != nothing and run.start == at }
}

pub spec fn Tiling.has_gap_for(self, size: Int) -> Bool {
  any gap in @gaps.all() { gap.size() >= size }
}

// Whether a gap that fits starts here, and no other that fits is smaller, or as small and lower.
pub spec fn Tiling.is_best_fit(self, start: Int, size: Int) -> Bool {
  any best in @gaps.all() {
    best.start == start and best.size() >= size and every gap in @gaps.all() {
      gap.size() < size
        or gap.size() > best.size()
        or (gap.size() == best.size() and gap.start >= start)
    }
  }
}

spec fn Tiling.gap(self, slot: Int) -> ByteRange { @gaps.all().get(slot) else nothing }
spec fn Tiling.run(self, slot: Int) -> ByteRange { @runs.get(slot) else nothing }

spec fn Tiling.is_in_ring(self, slot: Int) -> Bool { slot == top or @run(slot).size() > 0 }

// Where a slot's gap and run end.
spec fn Tiling.end_of(self, slot: Int) -> Int {
  if slot == top { @room.end } else { @run(slot).end }
}

// Whether a slot's neighbors link back to it, and its gap reaches from the run below to its own.
spec fn Tiling.is_linked(self, slot: Int) -> Bool {
  Neighbors { below, above } = @ring.get(slot) else return false
  @is_in_ring(below)
    and @is_in_ring(above)
    and @ring.get(below)?.above == slot
    and @ring.get(above)?.below == slot
    and @gap(slot).start == (if below == top { @room.start } else { @run(below).end })
    and @gap(slot).end == (if slot == top { @room.end } else { @run(slot).start })
    and @room.start <= @gap(slot).start <= @gap(slot).end
    and @end_of(slot) <= @room.end
}

// Goes down the ring from a slot, to the one whose gap or run has a byte.
spec fn Tiling.slot_with(self, byte: Int, from: Int) -> Int {
  require @is_in_ring(from) and @room.start <= byte < @end_of(from)
  claim 0 <= result < @ring.size and @is_in_ring(result)
  claim @gap(result).start <= byte < @end_of(result)
  decreases @gap(from).start

  if @gap(from).start <= byte { from } else { @slot_with(byte, @ring[from].below) }
}

pub proof fn each_byte_is_in_one_run_or_gap(tiling: Tiling, byte: Int) {
  require tiling.room.start <= byte < tiling.room.end
  claim tiling.runs.count(run => run.start <= byte < run.end)
      + tiling.gaps.all().count(gap => gap.start <= byte < gap.end)
    == 1

  spec slot = tiling.slot_with(byte, top)
  prove every other in 0..tiling.ring.size {
    other == slot or not tiling.runs[other].start <= byte < tiling.runs[other].end
  }

  prove every other in 0..tiling.ring.size {
    other == slot or not tiling.gaps.all()[other].start <= byte < tiling.gaps.all()[other].end
  }
}

pub proof fn free_bytes_are_in_a_gap(tiling: Tiling, bytes: ByteRange) {
  require tiling.is_free(bytes)
  claim any gap in tiling.gaps.all() { gap.start <= bytes.start and bytes.end <= gap.end }

  spec gap = tiling.gaps.all()[tiling.slot_with(bytes.start, top)]
  prove gap.start <= bytes.start and bytes.end <= gap.end
}

// The index has each gap once, and nothing else that isn't empty.
pub proof fn the_index_has_just_the_gaps(tiling: Tiling, bytes: ByteRange) {
  require bytes.size() > 0
  claim tiling.gaps.all().count(gap => gap == bytes) == Int(tiling.is_gap(bytes))

  prove every slot in 0..tiling.ring.size {
    if tiling.gaps.all()[slot] == bytes { tiling.is_gap(bytes) }
  }

  if tiling.is_gap(bytes) {
    spec slot = tiling.slot_with(bytes.start, top)
    prove tiling.gaps.all()[slot] == bytes
  }
}

pub proof fn an_empty_room_is_one_gap(tiling: Tiling) {
  require every run in tiling.runs { run == nothing }
  claim tiling.gaps.count == 1 and tiling.gaps.all().has(tiling.room)
}

pub proof fn runs_fit_in_room(tiling: Tiling) {
  claim 0 <= tiling.runs.sum(run => run.size()) <= tiling.room.size()
}
