// Cuts a heap's room into the runs that are taken and the gaps between them.
//
// Each taken run is in a slot, and the slots are linked in a ring in the order of their runs. A
// slot also has the gap just below its run, which may be empty. So a run starts where its own gap
// ends, and ends where the next slot's gap starts.
import ./gap_index { GapIndex, Run }

// This slot closes the ring. It has the gap at the top of the room, and no run.
const top = 0

type Neighbors { below: Size, above: Size }

pub type Tiling { pub readonly room: Run, pub readonly gaps: GapIndex, ring: List<Neighbors> }

// The runs go in the slots from 1 up to slot_count.
internal fn Tiling.new(room: Run, slot_count: Size) -> Tiling {
  var gaps = GapIndex.new(slot_count)
  gaps.set(top, room)
  Tiling { room, gaps, ring: List.filled(slot_count, Neighbors { below: top, above: top }) }
}

// Gives a vacant slot the low end of the gap that fits best, and returns where that starts.
internal fn Tiling.take_run(edit self, slot: Size, size: Size) -> Size? {
  above = try @gaps.best_fit(size)
  gap = @gaps.at(above)
  end = Size.of(gap.start + size) else panic("a run that fits ends inside its gap")
  below = neighbors_of(@ring, above).below
  neighbors_of(edit @ring, slot) = Neighbors { below, above }
  neighbors_of(edit @ring, below).above = slot
  neighbors_of(edit @ring, above).below = slot
  @gaps.set(slot, Run { start: gap.start, end: gap.start })
  @gaps.set(above, Run { start: end, end: gap.end })
  gap.start
}

// Makes one gap of a slot's run and the gaps on both sides of it.
internal fn Tiling.give_back(edit self, slot: Size) {
  Neighbors { below, above } = neighbors_of(@ring, slot)
  joined = Run { start: @gaps.at(slot).start, end: @gaps.at(above).end }
  neighbors_of(edit @ring, below).above = above
  neighbors_of(edit @ring, above).below = below
  @gaps.set(slot, Run { start: 0, end: 0 })
  @gaps.set(above, joined)
}

pub fn Tiling.reset(edit self) {
  @gaps.clear()
  @gaps.set(top, @room)
  neighbors_of(edit @ring, top) = Neighbors { below: top, above: top }
}

// Where the run in a slot starts.
internal fn Tiling.start_of(self, slot: Size) -> Size { @gaps.at(slot).end }

inline fn neighbors_of(ring: [Neighbors], slot: Size) -> edit Neighbors {
  ring.get(slot) else panic("each slot has a place in the ring")
}
