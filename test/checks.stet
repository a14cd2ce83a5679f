// What the scripts in this folder share. It has no `main`, so it isn't one itself.

pub fn check(what: Str, holds: Bool) {
  if not holds { panic("not true: {what}") }
}
