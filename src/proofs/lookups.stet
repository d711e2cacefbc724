// How the answers of RESOLVE and SUGGEST bear on each other.
part of lookups

pub proof fn what_resolves_is_suggested(state: State, typed: [u8]) {
  // **The two agree.** Whenever RESOLVE gives a code for a text, SUGGEST lists that code.
  claim if resolve(state, typed) is :exact(code) | :repaired(code) {
    suggest(state, typed).has(code)
  }

  if resolve(state, typed) is :exact(code) | :repaired(code) { slips.a_typo_is_a_slip(typed, code) }
}

pub proof fn one_slip_reaches_no_other(state: State, typed: [u8], meant: Code) {
  require slips.fits(typed, meant), not state.has_twin_of(meant)

  // **Nobody else's order.** An extra character can look like a wrong separator, but neither that
  // nor any other single slip resolves to another code.
  claim if resolve(state, typed) is :exact(code) | :repaired(code) { code == meant }

  if resolve(state, typed) is :exact(code) | :repaired(code) {
    slips.a_typo_is_a_slip(typed, code)
    slips.only_twins_fit_together(typed, meant, code)
  }
}
