import test_tabs { open_tab }
import server/scenarios { anonymous }
import ./account { join_by_form }
import ./main { play }

with scenarios

test "the price list starts empty, and a visitor can't read it" with test_tabs {
  play(() => {
    expect anonymous().send(Server.prices.list()) fails e and e.kind is :signed_out
    tab = open_tab("/")
    join_by_form(tab, "ann")
    expect tab.is_visible("There are no products yet.")
  })
}
