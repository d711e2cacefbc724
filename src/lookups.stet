// Finds the issued codes that a typed text stands for. typos.stet and slips.stet find the codes,
// and this keeps those that were issued.
part proofs/lookups

import ./codes { Code }
import ./slips
import ./state { State }
import ./typos { is_typed_with, is_typed_with_one_missing, is_typed_with_one_typo, Meant }

pub type Resolution = exact(Code) | repaired(Code) | unknown

// Finds the issued code that somebody meant.
pub fn resolve(state: State, typed: [u8]) -> Resolution {
  // **Repair.** An issued code with at most one wrong character resolves to its original.
  claim every code: Code {
    if state.has_issued(code) {
      (if is_typed_with(typed, 0, code) { result == :exact(code) })
        and (if is_typed_with_one_typo(typed, code) { result == :repaired(code) })
    }
  }

  // **Nobody else's order.** With two wrong characters, it admits that it can't tell.
  claim every meant: Code {
    if is_typed_with(typed, 2, meant) { result is :unknown }
  }

  // With a character left out, a code that has no issued twin reaches no other.
  claim every meant: Code {
    if is_typed_with_one_missing(typed, meant) and not state.has_twin_of(meant) {
      result is :unknown or result == :repaired(meant)
    }
  } by {
    if result is :exact(code) | :repaired(code) {
      typos.only_a_twin_is_near(typed, meant, code)
      typos.a_wrong_separator_makes_ten(typed, code)
    }
  }

  // Whatever was typed, an answer is a code that was issued, with at most one character repaired.
  claim match result {
    :exact(code) => state.has_issued(code) and is_typed_with(typed, 0, code)
    :repaired(code) => state.has_issued(code) and is_typed_with_one_typo(typed, code)
    :unknown => true
  }

  Meant { code, is_repaired } = typos.meant_by(typed) else return :unknown
  if not state.is_issued(code) { return :unknown }
  if is_repaired { :repaired(code) } else { :exact(code) }
}

// Finds the issued codes that somebody may have meant.
pub fn suggest(state: State, typed: [u8]) -> List<Code> {
  claim every code: Code {
    result.has(code) == (state.has_issued(code) and slips.fits(typed, code))
  }

  claim slips.is_in_ascii_order(result)

  // **Nobody else's order.** With one slip, only a twin can come with the code that was meant.
  claim every meant: Code {
    if state.has_issued(meant) and slips.fits(typed, meant) and not state.has_twin_of(meant) {
      result == [meant]
    }
  } by {
    prove every other in result { other == meant } by {
      slips.only_twins_fit_together(typed, meant, other)
    }

    prove result.has(meant)
    if result.size > 1 { prove result[0] == meant and result[1] == meant }
  }

  slips.fitting_codes(typed).filter(code => state.is_issued(code))
}
