// The search above each table.
import test_tabs { BrowserTab, css }
import server/scenarios
import ./keeper
import ./main { play }
import ./requests
import ./testing/actors { invited, invitee }
import ./testing/readouts { ledger_of }
import ./testing/steps { ask, put_in, see_off }
import ./testing/teams { SampleTeam, VaultTeam, sample_team, vault_team }

with scenarios, test_tabs

fn found_by(tab: BrowserTab, words: Str) -> List<Text> {
  tab.type(css("input[type=search]"), words)
  tab.texts(css("tbody a"))
}

test "people are found by their role, and a leaver by having credentials to replace" {
  play(() => {
    VaultTeam { lee, dev, .. } = vault_team()
    _ = invited("Mal", :lead)
    see_off(lee, dev)
    tab = lee.open_tab("/people")
    expect found_by(tab, "Security lead") == ["Lee", "Mal"]
    expect found_by(tab, "Engineer") == ["Ann", "Bo", "Dev", "Kim", "Omar"]
    expect found_by(tab, "to replace") == ["Dev"]
    expect tab.texts(css("td:nth-child(4)")) == ["2 to replace"]
  })
}

// Between them, these rows have every role, status and kind of access.
test "every row of every table is found by the words in each of its cells" {
  set_time_limit(2m)
  play(() => {
    SampleTeam { lena, kim, omar, bo, dev, orders, registrar, vpn, wifi, .. } = sample_team()
    _ = invitee(lena, "Cy")
    put_in(lena, registrar, orders)
    ask(bo, registrar)
    lena.send(Server.requests.decline(registrar, ledger_of(lena, registrar).requests[1], ""))
    kim.send(Server.keeper.hand_over(wifi, 1, [bo.id]))
    bo.send(Server.requests.give_up(wifi))
    kim.send(Server.keeper.retire(vpn, 2))
    see_off(lena, omar)
    lena.send(Server.keeper.record_replacement(registrar, 1))

    (viewer, address) = match each(0..3) {
      0 => (lena, "/people")
      1 => (lena, "/credentials")
      else => (each(bo, dev), "/credentials")
    }

    tab = viewer.open_tab(address)
    names = tab.texts(css("tbody a"))
    expect names.size >= 5
    for i, name in names {
      _ = found_by(tab, "")
      row: Text = "tbody tr:nth-child({i + 1})"

      // The initials are a picture, and not words.
      initials = tab.texts(css("{row} .initials"))
      for cell in tab.texts(css("{row} td")) {
        words = cell.words().list().filter(word => not initials.has(word))
        expect found_by(tab, words.join(" ")).has(name)
      }
    }
  })
}
