// Which case an address opens.
import test_tabs { css }
import ../helpers { accuse, open_game, work_on_both_sevens }
import ../rules/dealer { deal }
import ../wording

with test_tabs

test "a link opens its case, and any other address opens the latest" {
  set_time_limit(120s)
  tab = open_game(address: "/?case=77")
  for address in ["/", "/?case=0", "/?case=mud", "/?case=1000000"] {
    tab.visit(address)
    expect tab.address() == "/?case=77"
  }
}

// The rules' own tests run as native code, and the page runs as JavaScript.
test "the page deals the nights that the dealer's tests pin" {
  set_time_limit(120s)
  case_id = each(ordinary(2), ordinary(300), ordinary(999_999), hard(2), hard(999_999))
  dealt = deal(case_id)
  tab = open_game(address: "/{address_of(case_id)}")
  accuse(tab, dealt.answer.person.full_name)
  expect tab.texts(css(".truth small"))[1..] == dealt.chain.map(wording.explain)
}

test "hard case 7 and case 7 have separate work, and an address picks between them" {
  set_time_limit(120s)
  tab = work_on_both_sevens()
  for address in ["/?hard=0", "/", "/?hard=1000000", "/?hard=-7", "/?case=-7"] {
    tab.visit(address)
    expect tab.address() == "/?hard=7" and tab.is_visible("10 sweeps left")
  }

  tab.visit("/?case=7&hard=7")
  expect tab.is_visible("Case no. 7") and tab.is_visible("11 sweeps left")
  tab.visit("/?hard=mud")
  expect tab.address() == "/?case=7"
  tab.visit("/?case=0&hard=7")
  expect tab.is_visible("Hard case no. 7") and tab.is_visible("10 sweeps left")
}
