// Deals all 999,999 cases, to show that the dealer finds each one, that four sweeps settle it, and
// that none has changed. It takes minutes, so the gate leaves it out. Run it after changing the
// rules or the toolchain:
//
//     stet build slow/every_case.stet && tmp/every_case
import codec
import parallel
import sha256
import /site/src/rules/dealer { CaseNumber, deal, last_case }

// Saved games and shared links rely on these nights, so mend the dealer and not this.
const first_published = "04bb2f73c4fadc977c2673bfec133c92bb542405e5dcf50914a37e0221707ee9"

fn fingerprint(number: CaseNumber) -> [u8; 32] {
  mystery = deal(number)
  if Set.of(mystery.chain.filter_map(link => link.patch)).size > 4 {
    panic("case {number} needs more than four sweeps")
  }

  night = mystery.night
  var text = ""
  for event in night.order.events {
    if event is :crossing(crossing) {
      text.add(crossing.person.name)
      for step in night.trail_of(crossing).steps { text.add(" {step.spot.column},{step.spot.row}") }
    }

    text.add("\n")
  }

  sha256.sha256(text)
}

fn main() -> u8 {
  numbers = List.filled_by(last_case, index => index + 1)
  var all = sha256.Sha256()
  for one in parallel.map(numbers, number => fingerprint(number)) { all.add(one) }
  found = codec.hex(all.digest())
  if found != first_published {
    Log.line("Some case has changed. The cases' fingerprint is now {found}.")
    return 1
  }

  Console.print("All {last_case} cases are as they were.")
  0
}
