// For the scripts in test/, which are programs and so can't use `expect`.

pub fn confirm(holds: Bool, what: Str) {
  if not holds { panic("expected that {what}") }
}
