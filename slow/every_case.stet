// Deals all 999,999 cases of each series, to show that the dealer finds each one, that four sweeps
// settle it, or six if it's hard, and that none has changed. It takes minutes, so the gate leaves
// it out. Run it after changing the rules or the toolchain:
//
//     stet build slow/every_case.stet && tmp/every_case
import codec
import parallel
import sha256
import /site/src/rules/dealer { CaseId, Series, deal, last_case, starting_timeline }
import /site/src/rules/mystery { Mystery }

// Saved games and shared links rely on these nights, so mend the dealer and not this.
table first_published(series: Series) -> Str {
  :ordinary => "04bb2f73c4fadc977c2673bfec133c92bb542405e5dcf50914a37e0221707ee9"
  :hard     => "ce82078e06082787eddcd732609f5f35dcd81becb1a05f405d85e81b86239348"
}

// These are the rules that `certify` doesn't check.
fn has_the_right_counts(mystery: Mystery, id: CaseId) -> Bool {
  (order, departures) = (mystery.night.order, mystery.night.departures())
  patches = Set.of(mystery.chain.map(link => link.patch())).size
  order.has_events_of(starting_timeline(id))
    and 3 <= departures.size <= 4
    and 2 <= order.position(:shower) < order.events.size - 2
    and match id.series {
      :ordinary => patches <= 4
      :hard => patches <= 6 and departures.any(crossing => crossing.leg != :only)
    }
}

fn fingerprint(id: CaseId) -> [u8; 32] {
  mystery = deal(id)
  if not has_the_right_counts(mystery, id) {
    panic("{id.series.name} case {id.number} has too many or too few of something")
  }

  night = mystery.night
  var text = ""
  for event in night.order.events {
    if event is :crossing(crossing) {
      text.add(crossing.person.name)
      for step in night.trail_of(crossing).steps { text.add(" {step.spot.column},{step.spot.row}") }
    }

    text.add("\n")
  }

  sha256.sha256(text)
}

fn main() -> u8 {
  for series in Series.all {
    ids = List.filled_by(last_case, index => CaseId { series, number: index + 1 })
    var all = sha256.Sha256()
    for one in parallel.map(ids, id => fingerprint(id)) { all.add(one) }
    found = codec.hex(all.digest())
    if found != first_published(series) {
      Log.line("Some {series.name} case has changed. The cases' fingerprint is now {found}.")
      return 1
    }

    Console.print("All {last_case} {series.name} cases are as they were.")
  }

  0
}
