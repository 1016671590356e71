// This build, started on the data that an earlier one saved.
import test_tabs { css }
import server/scenarios { anonymous, checkpoint, kill, start }
import ./account { mailed_code }
import ./main { play_on }
import ./people { first_lead }
import ./reset

// The last build that had no table of absences saved these on January 8, 2027. Kim kept VPN and
// Orders, and gave VPN to Dev. She retired Orders at 11:28, and her departure was at 11:29.
const journal: [u8] = embed "../test/before_absences/state.0"
const spare_journal: [u8] = embed "../test/before_absences/state.1"
const journal_end: [u8] = embed "../test/before_absences/state.end"

test "a saved departure has no recorder and outlasts a return, and a saved retirement counts"
    with scenarios, test_tabs {
  play_on(
    [("data/state.0", journal), ("data/state.1", spare_journal), ("data/state.end", journal_end)],
    () => {
      // No password matches a hash that was made outside the tests.
      since = checkpoint()
      anonymous().send(Server.reset.send_link("admin@example.com"))
      anonymous().send(Server.reset.set_password(mailed_code("admin", since), "a-password"))

      tab = first_lead().open_tab("/people")
      tab.click("Kim")
      departure: Text = "Their departure was recorded. Jan 8, 2027, 11:29 AM"
      expect tab.texts(css(".timeline li")) == [departure]
      expect tab.texts(css("#own-word li")) == ["Orders Retired Jan 8, 2027, 11:28 AM"]
      expect tab.texts(css(".key-card h3")) == ["VPN"] and tab.is_visible("0 of 1 dealt with")

      tab.click("Bring back")
      tab.click("Yes, bring them back")
      kill()
      start([])
      tab.reload()
      expect tab.texts(css(".timeline li"))
        == ["Security lead brought them back. Mar 1, 2027, 9:00 AM", departure]
    },
  )
}
