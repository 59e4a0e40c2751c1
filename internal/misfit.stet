import ./tree { Operation }

// Why the builder rejected a tree. Each Text is the name of the part at fault.
pub type Misfit =
  | duplicate_name(Text)
  | bad_alignment(Text)
  | zero_size(Text)
  | never_used(Text)
  | region_too_small(Text)
  | no_room(Text)
  | bad_declared_alignment(Size)
  // The number is the best alignment that the leaf can deliver, with any guards above it.
  | misaligned(Text, Size)
  | unserved_size(Size)
  | missing_operation(Text, Operation)

Misfit is Shown {
  fn text(self) -> Text {
    match self {
      :duplicate_name(name) => "two parts are named '{name}'"
      :bad_alignment(name) => "the alignment of '{name}' isn't a power of two"
      :zero_size(name) => "'{name}' has a size of 0"
      :never_used(name) => "'{name}' can't serve any size that would be sent to it"
      :region_too_small(name) => "the region runs out before '{name}' has its bytes"
      :no_room(name) => "'{name}' has no room for even one block"
      :bad_declared_alignment(declared) => "the declared alignment {declared} isn't a power of two"
      :misaligned(name, best) => "blocks from '{name}' can only have an alignment of {best}"
      :unserved_size(size) => "no part could ever serve a request of size {size}"
      :missing_operation(name, operation) => "'{name}' doesn't offer {operation.name}"
    }
  }
}
