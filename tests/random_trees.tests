// Draws random trees, and regions for them. Not every tree is one that `build` accepts.
import allockit { Part, Room, fallback, guard, heap, pool, split, stack }
import random { Rng }

// The sizes are few and the rooms hold only a few blocks, so that parts often fill up and ranges
// often touch.
pub data Scale { sizes: List<Size>, max_room: Size }

pub const small_scale = Scale { sizes: [4, 8, 16, 24, 32, 48, 64], max_room: 200 }

// These lie on both sides of 4,096, where the table changes from a lookup to a search.
pub const large_scale = Scale { sizes: [64, 4095, 4096, 4097, 4128, 5000, 8192], max_room: 20_000 }

pub fn pick(edit rng: Rng, choices: [Size]) -> Size { choices[rng.below(choices.size)] }

fn Scale.room(self, edit rng: Rng) -> Room {
  if rng.below(3) > 0 { return :bytes(rng.below(@max_room + 1)) }
  :share(u32(pick(edit rng, [0, 1, 1, 1, 2, 2, 3, 3, 7, 0xffff_ffff])))
}

// Half of the regions can hold any tree's fixed rooms.
pub fn Scale.region_size(self, edit rng: Rng) -> Size {
  if rng.below(2) == 0 { 8 * @max_room } else { rng.below(4 * @max_room) }
}

// The name is the path from the root.
pub fn Scale.tree(self, edit rng: Rng, name: Str = "r") -> Part {
  room = @room(edit rng)
  alignment: Size? = if rng.below(3) == 0 { none } else { pick(edit rng, [1, 8, 16, 32]) }
  match if name.size > 3 { rng.below(3) } else { rng.below(9) } {
    0 => stack(room, alignment, pick(edit rng, [2, 999, 999]), name)
    1 => pool(pick(edit rng, @sizes), room, name)
    2 => heap(room, alignment, pick(edit rng, [2, 999, 999]), name)
    3..=4 =>
      split(pick(edit rng, @sizes), @tree(edit rng, "{name}0"), @tree(edit rng, "{name}1"), name)
    5..=6 => guard(@tree(edit rng, "{name}0"), pick(edit rng, [1, 4, 8, 16, 32]), name)
    else => fallback(@tree(edit rng, "{name}0"), @tree(edit rng, "{name}1"), name)
  }
}
