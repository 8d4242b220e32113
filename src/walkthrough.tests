// The example in README.md, click for click. If one changes, change the other.
import test_tabs { BrowserTab, css, open_tab }
import server/scenarios { checkpoint, wait }
import ./account { mailed_code, sign_in_by_form }
import ./editor { add_product }
import ./main { play }
import ./people { invited }
import ./prices { add_by_form }
import ./standing { shown_standing }

// Has the manager invite Ann, who follows her link in a browser of her own.
fn invite_ann(manager: BrowserTab) -> BrowserTab {
  since = checkpoint()
  manager.click("People")
  manager.click("Invite someone")
  manager.type("Their name", "Ann")
  manager.type("Their email", "ann@example.com")
  manager.click("Invite")

  ann = open_tab("/reset#{mailed_code("ann", since)}", browser: "private window")
  ann.type("Password", "a-password")
  ann.click("Set password")
  ann.click("Sign in with it")
  sign_in_by_form(ann, "ann", "a-password")
  ann
}

test "one signature takes a quote from its first discount to won" with scenarios, test_tabs {
  play(() => {
    // In README.md, the admin stands in for Mo.
    _ = invited("mo", :manager)
    manager = open_tab("/")
    sign_in_by_form(manager, each("admin", "mo"), "a-password")
    manager.click("Price list")
    add_by_form(manager, "Platform", "50", "seat", "Monthly")
    ann = invite_ann(manager)

    ann.click("New quote")
    ann.type("Customer", "Acme")
    add_product(ann, "Platform")
    ann.type("Quantity, line 1", "100")
    ann.type("Discount (%), line 1", "10")
    ann.click("Save quote")
    expect shown_standing(ann) == ["Needs limits", "10%", "$54,000.00 of $60,000.00"]

    manager.click("Quotes")
    manager.click("Acme")
    manager.click("Grant limits")
    manager.type("Discount ceiling (%)", "25")
    manager.type("Minimum total ($)", "40000")
    manager.click("Sign and grant")
    wait(15s)

    ann.click("Revise")
    ann.type("Discount (%), line 1", "")
    ann.type("Free months, line 1", "3")
    ann.click("Save revision")
    expect shown_standing(ann) == ["Ready to send", "25%", "$45,000.00 of $60,000.00"]
    expect ann.texts(css(".reasons p")) == ["It's right at its limit, with nothing more to give."]

    ann.click("Revise")
    ann.type("Discount (%), line 1", "10")
    ann.click("Save revision")
    expect shown_standing(ann) == ["Over the ceiling", "32.5%", "$40,500.00 of $60,000.00"]
    expect ann.texts(css(".reasons p"))
      == ["The 32.5% discount is over the 25% ceiling by $4,500.00."]

    for button in [
      "Revision 2", "Restore as the latest", "Mark sent and get copy", "Mark sent",
      "Back to the quote", "Mark won", "Activity",
    ] {
      ann.click(button)
    }

    expect ann.texts(css(".activity p")).count(it => it.contains("granted")) == 1
    ann.click("Quotes")
    expect ann.texts(css(".stats div"))[3] == "Won $45,000.00 1 quote, 25% off"
  })
}
