// The scripts here are programs, so they can't use `expect`.
pub fn ensure(condition: Bool, what: Str) {
  if not condition { panic("expected that {what}") }
}
