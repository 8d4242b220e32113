import test_tabs { css }
import server/scenarios
import ../share/limits { Limits }
import ./desk { Desk, day, open_desk, room }
import ./main { play }

with scenarios

// Returns a quote with four revisions, of which only the first was sent.
pub fn haggled(desk: Desk) -> Text {
  id = desk.begin(desk.deal(discount: 10))
  desk.grant(id, room, note: "Hold firm")
  desk.send(id)
  desk.revise(id, desk.deal(discount: 40, quantity: 30), note: "They pushed")
  desk.ask(id, Limits { ceiling: 40, minimum: 9_500 })
  desk.decline(id, note: "Too deep")
  desk.revise(id, desk.deal(discount: 5, quantity: 10))
  desk.revise(id, desk.deal(discount: 20))
  id
}

test "each revision is listed with its figures, and the limit that it crosses" with test_tabs {
  play(() => {
    desk = open_desk()
    tab = desk.ann.open_tab("/quotes/{haggled(desk)}")
    expect tab.texts(css(".revision")) == [
      "Revision 4 20% $9,600.00 Ready to send",
      "Revision 3 5% $5,700.00 Under the minimum",
      "Revision 2 They pushed 40% $10,800.00 Over the ceiling",
      "Revision 1 10% $10,800.00 Sent Valid until Mar 31, 2027",
    ]
    for i, width in ["40.0%", "10.0%", "80.0%", "20.0%"] {
      expect tab.attribute(css(".revision:nth-child({i + 1}) .fill"), "width") == width
      expect tab.attribute(css(".revision:nth-child({i + 1}) .tick"), "x") == "40.0%"
    }
  })
}

test "the activity says who did what, newest first" with test_tabs {
  play(() => {
    desk = open_desk()
    tab = desk.ann.open_tab("/quotes/{haggled(desk)}")
    tab.click("Activity")
    expect tab.texts(css(".activity p")) == [
      "ann saved revision 4.",
      "ann saved revision 3.",
      "mo declined the request.",
      "Too deep",
      "ann asked for a ceiling of 40% and a minimum of $9,500.00.",
      "ann saved revision 2.",
      "They pushed",
      "ann sent revision 1, valid until Mar 31, 2027.",
      "mo granted a ceiling of 20% and a minimum of $9,000.00.",
      "Hold firm",
      "ann saved revision 1.",
    ]
  })
}

test "a revision's last sending counts, even among those that had no deadline" {
  sendings: List<(Int, Date?)> = [
    (1, none), (1, none), (2, none), (2, day(3, 20)), (3, day(3, 5)), (3, day(3, 10)),
  ]
  entries = List.filled_by(sendings.size, i => {
    (number, last_day) = sendings[i]
    Entry {
      author_id: "ann",
      at: Moment.epoch() + 1s * i,
      event: :sent(number),
      note: "",
      last_day,
    }
  })

  found = last_sendings(entries)
  expect found.size == 3
  for (number, last) in [(1, entries[1]), (2, entries[3]), (3, entries[5])] {
    expect found.get(number) == Sending { at: last.at, deadline: last.last_day }
  }
}
