// The teams that scenes start from.
import calls { Edit }
import server/scenarios { wait }
import ../people
import ../requests
import ../rows { Name }
import ./actors { Actor, first_lead, invited }
import ./steps { ask, listed, put_in, rotate, tell }

// The lead is called "Security lead". Kim keeps VPN, which is at version 1, and has told nobody.
pub data SmallTeam { lead: Actor, kim: Actor, ann: Actor, bo: Actor, vpn: Text }

pub fn small_team() -> SmallTeam {
  (lead, kim) = (first_lead(), invited("Kim"))
  SmallTeam { vpn: listed(lead, "VPN", kim), lead, kim, bo: invited("Bo"), ann: invited("Ann") }
}

// Lee is the lead, and the others are engineers. All three credentials are at version 1.
pub data VaultTeam {
  lee: Actor,
  kim: Actor,
  omar: Actor,
  ann: Actor,
  bo: Actor,
  dev: Actor,
  vault: Text,
  orders: Text,
  vpn: Text,
}

// Kim keeps Vault, and has given it to Dev. Omar keeps Orders and VPN, has given Orders to Ann, and
// has stored Orders in Vault.
//
// With `kim_keeps_all`, Kim takes Omar's part too, and has also given Vault and Orders to Bo.
pub fn vault_team(kim_keeps_all: Bool = false) -> VaultTeam {
  (lee, kim, omar) = (lead_named("Lee"), invited("Kim"), invited("Omar"))
  (dev, bo, ann) = (invited("Dev"), invited("Bo"), invited("Ann"))
  keeper = if kim_keeps_all { kim } else { omar }
  vault = listed(lee, "Vault", kim)
  (vpn, orders) = (listed(lee, "VPN", keeper), listed(lee, "Orders", keeper))
  tell(kim, vault, [dev])
  tell(keeper, orders, [ann])
  if kim_keeps_all {
    for id in [vault, orders] { tell(kim, id, [bo]) }
  }

  put_in(keeper, orders, vault)
  VaultTeam { lee, kim, omar, ann, bo, dev, vault, orders, vpn }
}

// A team with some history, for the page's tests and for screenshots.
pub data SampleTeam {
  lena: Actor,
  kim: Actor,
  omar: Actor,
  ann: Actor,
  bo: Actor,
  dev: Actor,
  aws: Text,
  orders: Text,
  registrar: Text,
  vpn: Text,
  wifi: Text,
}

// Lena is the lead, and nobody has left yet. Each credential would catch a different mistake in
// Dev's list:
//
//     Credential  Keeper  Version  Also told it  Notes
//     aws         Kim     1        Ann, Dev      Bo has asked for it
//     orders      Omar    2        Ann, Dev      Bo has access, but only had version 1
//     registrar   Lena    1        Omar          Dev only asked for it
//     vpn         Kim     2        Bo            Dev and Ann have access, but only had version 1
//     wifi        Kim     1        Dev           Dev has given up access
pub fn sample_team() -> SampleTeam {
  lena = lead_named("Lena Fischer")
  (kim, omar) = (invited("Kim Park"), invited("Omar Haddad"))
  (dev, bo, ann) = (invited("Dev Patel"), invited("Bo Lindqvist"), invited("Ann Okafor"))
  wifi = listed(lena, "Office Wi-Fi", kim, :normal, "The staff network on both floors")
  vpn = listed(lena, "VPN shared key", kim, :high, "The tunnel to staging and production")
  orders = listed(lena, "Orders database", omar, :high, "The Postgres superuser in production")
  aws = listed(lena, "AWS root account", kim, :critical, "Billing, and every cloud resource")
  registrar =
    listed(lena, "Domain registrar", lena, :critical, "DNS and renewals for all our domains")

  tell(kim, aws, [ann, dev])
  tell(omar, orders, [ann, bo])
  tell(lena, registrar, [omar])
  tell(kim, vpn, [ann, bo, dev])
  tell(kim, wifi, [dev])
  wait(24h)
  rotate(omar, orders)
  tell(omar, orders, [ann, dev])
  rotate(kim, vpn)
  tell(kim, vpn, [bo])
  dev.send(Server.requests.give_up(wifi))
  ask(dev, registrar)
  ask(bo, aws, "I'm setting up the billing alerts.")
  SampleTeam { lena, kim, omar, ann, bo, dev, aws, orders, registrar, vpn, wifi }
}

fn lead_named(name: Name) -> Actor {
  lead = first_lead()
  _ = lead.send(Server.people.rename(lead.id, Edit.of("Security lead", name)))
  lead
}
