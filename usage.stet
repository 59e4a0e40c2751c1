// Usage counts for every part. They're worked out when asked for, from counts that the dispatch
// table and the leaves keep, so that a deep tree costs no more to count than a shallow one.
part of allockit

// A splitter's, a fallback's or a guard's counts cover all the parts inside it.
pub data Usage {
  name: Text,
  kind: Kind,
  depth: Size,  // The root's is 0.
  allocations: Int,
  refusals: Int,  // The requests that reached this part, and that it didn't serve.
  frees: Int,     // This includes the blocks that a rewind or a reset freed.
  live_blocks: Int,
  live_bytes: Int,  // As they were asked for, without rounding or guard bytes.
  high_water: Int,  // The most of its room that each stack and pool has used at once, added up.
  capacity: Int,
}

// Has an entry for every part, in the order that the tree was written.
pub fn Allocator.usage(self) -> List<Usage> { @nodes.map(node => @usage_at(node)) }

pub fn Allocator.usage_of(self, name: Str) -> Usage? {
  @usage_at(try @nodes.first_where(node => node.name == name))
}

fn Allocator.usage_at(self, node: Node) -> Usage {
  requests = @table.requests_reaching(node.first_leaf, node.sizes)
  refusals = @table.requests_reaching(node.end_leaf, node.sizes)
  leaves = @suppliers[node.first_leaf..node.end_leaf]
  live_blocks = leaves.sum(leaf => leaf.live_blocks)
  Usage {
    name: node.name,
    kind: node.kind,
    depth: node.depth,
    allocations: requests - refusals,
    refusals,
    frees: requests - refusals - live_blocks,
    live_blocks,
    live_bytes: leaves.sum(leaf => leaf.live_bytes),
    high_water: leaves.sum(leaf => Int(leaf.high_water())),
    capacity: leaves.sum(leaf => leaf.placed.end - leaf.placed.start),
  }
}

// The usage as a table for people to read, with a line for each part.
pub fn Allocator.report(self) -> Text {
  var rows: List<List<Text>> = [
    ["part", "allocations", "refusals", "frees", "live", "live bytes", "high water", "capacity"],
  ]

  for used in @usage() {
    counts = [used.allocations, used.refusals, used.frees, used.live_blocks]
    bytes = [used.live_bytes, used.high_water, used.capacity]
    label: List<Text> = ["  ".repeat(used.depth) + used.name]
    rows.push(label + counts.map(n => n.with_commas()) + bytes.map(n => n.with_commas()))
  }

  unicode.format_table(rows, [:left, :right, :right, :right, :right, :right, :right, :right])
}
