// The example in README.md, step by step.
import test_tabs { css, open_tab }
import server/scenarios
import ./main { play }
import ./testing/actors { sign_in_by_form }
import ./testing/readouts { key_cards }

test "a new lead gets from an empty server to a leaver's finished checklist"
    with scenarios, test_tabs {
  play(() => {
    tab = open_tab("/")
    sign_in_by_form(tab, "admin", "a-password")

    tab.click("People")
    for name in ["Ann", "Bo"] {
      tab.click("Invite someone")
      tab.type("Their name", name)
      tab.type("Their email", "{name.lower_ascii()}@example.com")
      tab.click("Invite")
    }

    tab.click("Credentials")
    tab.click("List a credential")
    tab.type("Name", "Office Wi-Fi")
    tab.type("Kept by", "Security lead")
    tab.click("List it")

    tab.click("Office Wi-Fi")
    tab.click("Record a handover")
    for name in ["Ann", "Bo"] {
      tab.type("Given to", name)
      tab.click(css("[role=option]"))
    }

    tab.click("Record the handover")

    tab.click("People")
    tab.click("Ann")
    tab.click("Record departure")
    tab.click("Yes, they've left")
    expect tab.is_visible("0 of 1 dealt with") and tab.is_visible("Still to replace")
    expect key_cards(tab) == ["Office Wi-Fi, Version 1: Security lead tells Bo"]

    tab.click("Record a replacement of Office Wi-Fi")
    tab.click("I've replaced it")
    expect tab.is_visible("Nothing that they were told is still in use.")
    tab.click("To do")
    expect tab.texts(css("#due small")) == ["Version 2, for Bo"]
  })
}
