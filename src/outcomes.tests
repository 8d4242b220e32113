// What sending, winning, losing and reopening have in common.
import test_tabs { css }
import server/scenarios { wait }
import ./account { joined }
import ./desk { day, open_desk, room }
import ./main { play }

with scenarios

test "only its salesperson sends, closes or reopens a quote" {
  play(() => {
    (desk, bo) = (open_desk(), joined("bo"))
    seen = desk.progress(desk.begin(desk.deal()))
    for call in [
      Server.outcomes.send(seen, day(3, 31)),
      Server.outcomes.win(seen, 1),
      Server.outcomes.lose(seen),
      Server.outcomes.reopen(seen),
    ] {
      expect bo.send(call) fails e and e.kind is :not_found
      expect desk.mo.send(call) fails e and e.kind is :forbidden
    }
  })
}

test "the buttons follow a quote from draft to won, and back" with test_tabs {
  play(() => {
    desk = open_desk()
    id = desk.begin(desk.deal(discount: 10))
    tab = desk.ann.open_tab("/quotes/{id}")
    expect tab.texts(css(".actions > *")) == ["Mark lost", "Revise"]
    desk.grant(id, room)
    wait(15s)
    expect desk.mo.open_tab("/quotes/{id}").count(css(".actions > *")) == 0
    tab.click("Mark sent and get copy")
    tab.click("Mark sent")
    tab.click("Back to the quote")
    tab.click("Mark won")
    expect tab.texts(css(".actions > *, .standing .badge")) == ["Customer's copy", "Reopen", "Won"]
    tab.click("Reopen")
    expect tab.texts(css(".standing .badge")) == ["Sent"]
    tab.click("Mark lost")
    expect tab.texts(css(".actions > *, .standing .badge")) == ["Reopen", "Lost"]
  })
}
