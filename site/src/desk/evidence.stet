// What the page may know of the night. The rest is kept from it until the case is closed.
import ../picture/footfalls { Footfall, bare_footfalls }
import ../rules/cast { Crossing }
import ../rules/clues { Clue, known_from_the_start }
import ../rules/dealer { CaseId }
import ../rules/mystery { Mystery }
import ../rules/night { Print }
import ../rules/timeline { Timeline }
import ../rules/trail { Route }
import ../rules/verdict { Verdict, judge }
import ../rules/yard { Spot }
import ./current
import ./envelope { Envelope }
import ./save

// Only the functions that app.stet lists may open this, so that a view can't show what's under the
// leaves. secrecy.stet proves that none of them gives anything away.
live mystery = Envelope(current.id)

fn read_routes() -> List<Route> { @mystery.open().routes() }
fn read_suspects() -> List<Crossing> { @mystery.open().night.departures() }
fn read_clues() -> List<Clue> { current.inquiry.clues(@mystery.open().night) }
fn read_footfalls() -> List<Footfall> { bare_footfalls(@mystery.open().night, current.inquiry) }
fn read_outcome() -> Verdict? { judge(@mystery.open(), current.inquiry) }
fn read_solution() -> Mystery? { current.inquiry.solution(@mystery.open()) }

pub fn look_at(spot: Spot) -> List<Print>? { current.inquiry.look_at(@mystery.open().night, spot) }

pub live routes = read_routes()
pub live suspects = read_suspects()
pub live found_clues = read_clues()
pub live clues = known_from_the_start(current.inquiry.timeline) + @found_clues
pub live footfalls = read_footfalls()
pub live outcome = read_outcome()
pub live solution = read_solution()

pub fn clash_with(order: Timeline) -> Clue? { @clues.first_where(clue => not clue.fits(order)) }

pub fn verdict_on(id: CaseId) -> Verdict? { save.book.verdict_on(id) }

pub fn route_of(crossing: Crossing) -> Route {
  @routes.first_where(route => route.crossing == crossing) else panic("each crossing has a route")
}
