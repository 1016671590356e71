import test_tabs { css }
import server/scenarios
import ./main { play }
import ./testing/actors { first_lead, invited }
import ./testing/steps { see_off }
import ./testing/teams { SampleTeam, VaultTeam, sample_team, vault_team }

with scenarios, test_tabs

test "a lead lists a credential, after being stopped from saving its secret" {
  play(() => {
    (_, tab) = (invited("Kim"), first_lead().open_tab("/credentials"))
    expect tab.is_visible("No credentials have been listed yet.")
    tab.click("List a credential")
    tab.type("Name", "Backups")
    tab.type("What it opens", "AKIAIOSFODNN7EXAMPLE")
    tab.type("Impact if it's misused", "High")
    tab.type("Kept by", "Kim")
    tab.click("List it")
    expect tab.has_text(css("dialog"), "That looks like a secret")

    tab.type("What it opens", "The bucket")
    tab.click("List it")
    expect tab.texts(css("tbody td"))
      == ["Backups The bucket", "In use", "High", "K Kim", "1", "No access"]
  })
}

test "the catalog puts exposed credentials first, for those who may know" {
  play(() => {
    SampleTeam { lena, omar, bo, dev, .. } = sample_team()
    see_off(lena, dev)
    (names, exposed) = (css("tbody a"), css("tr:has(.danger) a"))
    leads = lena.open_tab("/credentials")
    expect leads.texts(exposed) == ["AWS root account", "Office Wi-Fi", "Orders database"]
    expect leads.texts(names)[3..] == ["Domain registrar", "VPN shared key"]
    expect omar.open_tab("/credentials").texts(exposed) == ["Orders database"]

    tab = bo.open_tab("/credentials")
    expect tab.count(exposed) == 0 and not tab.is_visible("List a credential")
    expect tab.texts(css("td:nth-child(5)")) == ["1", "1", "1", "2", "2"]
    expect tab.texts(css("td:nth-child(6)"))
      == ["Requested", "No access", "No access", "Out of date", "Up to date"]
    tab.type(css("input[type=search]"), "postgres")
    expect tab.texts(names) == ["Orders database"]
  })
}

test "a saved address keeps its search and its order" {
  play(() => {
    VaultTeam { lee, .. } = vault_team()
    expect lee.open_tab("/credentials?search=omar&sort=-details.name").texts(css("tbody a"))
      == ["VPN", "Orders"]
    expect lee.open_tab("/credentials?sort=keeper.name,details.name").texts(css("tbody a"))
      == ["Vault", "Orders", "VPN"]
  })
}

test "a name may have 80 characters and a purpose 300, however many bytes they take" {
  play(() => {
    VaultTeam { lee, .. } = vault_team()
    (name, purpose) = ("é".repeat(80), "é".repeat(300))
    tab = lee.open_tab("/credentials")
    tab.click("List a credential")
    tab.type("Kept by", "Kim")
    refused: List<(Text, Text, Text)> = [
      ("{name}é", purpose, "Enter a name of up to 80 characters."),
      (name, "{purpose}é", "Keep it to 300 characters."),
      ("   ", purpose, "Enter a name of up to 80 characters."),
    ]

    for (typed_name, typed_purpose, message) in refused {
      tab.type("Name", typed_name)
      tab.type("What it opens", typed_purpose)
      tab.click("List it")
      expect tab.is_visible(message) and tab.count(css("tbody a")) == 3
    }

    tab.type("Name", name)
    tab.click("List it")
    expect tab.texts(css("tbody td")).has("{name} {purpose}")
  })
}
