// The page's address, such as `?case=7` or `?hard=7`.
import router
import ../rules/dealer { CaseId, CaseNumber, hard, ordinary }

fn number_in(parameter: Str) -> CaseNumber? { CaseNumber.of(try router.query(parameter)?.to_int()) }

// The case that the address names, if it names one.
internal live linked: CaseId? = match number_in("case") {
  some(number) => ordinary(number)
  none => number_in("hard").map(hard)
}

pub fn address_of(id: CaseId) -> Href {
  match id.series {
    :ordinary => "?case={id.number}"
    :hard => "?hard={id.number}"
  }
}

pub fn open_case(id: CaseId) {
  router.push(address_of(id))
  Window.scroll("html", 0, 0)
}

// This adds no step for Back to undo.
internal fn correct_to(id: CaseId) { router.replace(address_of(id)) }
