import test_tabs { css, open_tab }
import server/scenarios
import ./main { play, play_without_settings }
import ./testing/actors { invited, sign_in_by_form }

test "signing in takes the right password, which its owner can change" with scenarios, test_tabs {
  play(() => {
    (_, tab) = (invited("ann"), open_tab("/"))
    sign_in_by_form(tab, "ann", "a-wrong-one")
    expect tab.is_visible("Those details don't match an account.")
    sign_in_by_form(tab, "ann", "a-password")
    tab.visit("/account")
    tab.type("Current password", "a-password")
    tab.type("New password", "another-password")
    tab.click("Change password")
    expect tab.is_visible("Your password has been changed.")
  })
}

test "a server with no settings starts, and says how to add a lead" with scenarios, test_tabs {
  play_without_settings(() => {
    expect open_tab("/").has_text(css(".alert"), "There's no security lead yet.")
  })
}
