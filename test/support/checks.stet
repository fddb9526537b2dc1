// A script can't use `expect`, so it fails by panicking.

pub fn confirm(holds: Bool, what: Str) {
  if not holds { panic("wrong: {what}") }
}
