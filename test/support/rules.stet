// How a script checks a rule, since only a test can use `expect`.

// A panic's message can't be made at run time, so the rule is logged.
pub fn insist(is_so: Bool, rule: Str) {
  if not is_so {
    Log.line("broken: {rule}")
    panic("a rule was broken")
  }
}
