// The teams that scenes start from.
import calls { Edit }
import server/scenarios { wait }
import ../credentials { Details }
import ../people
import ../requests
import ../rows { Impact }
import ./actors { Actor, first_lead, invited }
import ./steps { ask, listed, put_in, rotate, tell }

// Most scenes start from this, in which Kim keeps the VPN's password.
pub data SmallTeam { lead: Actor, kim: Actor, ann: Actor, bo: Actor, vpn: Text }

pub fn small_team() -> SmallTeam {
  (lead, kim) = (first_lead(), invited("Kim"))
  SmallTeam { vpn: listed(lead, "VPN", kim), lead, kim, bo: invited("Bo"), ann: invited("Ann") }
}

// A team with some history, for the page's tests and for screenshots.
pub data SampleTeam {
  lena: Actor,
  kim: Actor,
  omar: Actor,
  ann: Actor,
  bo: Actor,
  dev: Actor,
  aws: Text,
  orders: Text,
  registrar: Text,
  vpn: Text,
  wifi: Text,
}

// Lena is the lead, and nobody has left yet. Each credential would catch a different mistake in
// Dev's list:
//
//     Credential  Keeper  Version  Also told it  Notes
//     aws         Kim     1        Ann, Dev      Bo has asked for it
//     orders      Omar    2        Ann, Dev      Bo has access, but only had version 1
//     registrar   Lena    1        Omar          Dev only asked for it
//     vpn         Kim     2        Bo            Dev and Ann have access, but only had version 1
//     wifi        Kim     1        Dev           Dev has given up access
pub fn sample_team() -> SampleTeam {
  lena = first_lead()
  _ = lena.send(Server.people.rename(lena.id, Edit.of("Security lead", "Lena Fischer")))
  (kim, omar) = (invited("Kim Park"), invited("Omar Haddad"))
  (dev, bo, ann) = (invited("Dev Patel"), invited("Bo Lindqvist"), invited("Ann Okafor"))
  wifi = add(lena, "Office Wi-Fi", "The staff network on both floors", :normal, kim)
  vpn = add(lena, "VPN shared key", "The tunnel to staging and production", :high, kim)
  orders = add(lena, "Orders database", "The Postgres superuser in production", :high, omar)
  aws = add(lena, "AWS root account", "Billing, and every cloud resource", :critical, kim)
  registrar = add(lena, "Domain registrar", "DNS and renewals for all our domains", :critical, lena)

  tell(kim, aws, [ann, dev])
  tell(omar, orders, [ann, bo])
  tell(lena, registrar, [omar])
  tell(kim, vpn, [ann, bo, dev])
  tell(kim, wifi, [dev])
  wait(24h)
  rotate(omar, orders)
  tell(omar, orders, [ann, dev])
  rotate(kim, vpn)
  tell(kim, vpn, [bo])
  dev.send(Server.requests.give_up(wifi))
  ask(dev, registrar)
  ask(bo, aws, "I'm setting up the billing alerts.")
  SampleTeam { lena, kim, omar, ann, bo, dev, aws, orders, registrar, vpn, wifi }
}

// Lee is the lead. Kim keeps VPN and Orders, both at version 1, and has given VPN to Dev.
pub data LeesTeam { lee: Actor, kim: Actor, dev: Actor, ann: Actor, vpn: Text, orders: Text }

pub fn lees_team() -> LeesTeam {
  lee = first_lead()
  _ = lee.send(Server.people.rename(lee.id, Edit.of("Security lead", "Lee")))
  (kim, dev, ann) = (invited("Kim"), invited("Dev"), invited("Ann"))
  (vpn, orders) = (add(lee, "VPN", "", :normal, kim), add(lee, "Orders", "", :normal, kim))
  tell(kim, vpn, [dev])
  LeesTeam { lee, kim, dev, ann, vpn, orders }
}

// Lee is the lead. Kim keeps Vault, and has given it to Dev. Omar keeps Orders and VPN, has given
// Orders to Ann, and has stored Orders in Vault. All three are at version 1.
pub data VaultTeam {
  lee: Actor,
  kim: Actor,
  omar: Actor,
  ann: Actor,
  bo: Actor,
  dev: Actor,
  vault: Text,
  orders: Text,
  vpn: Text,
}

pub fn vault_team() -> VaultTeam {
  lee = first_lead()
  _ = lee.send(Server.people.rename(lee.id, Edit.of("Security lead", "Lee")))
  (kim, omar) = (invited("Kim"), invited("Omar"))
  (dev, bo, ann) = (invited("Dev"), invited("Bo"), invited("Ann"))
  vault = add(lee, "Vault", "", :normal, kim)
  (vpn, orders) = (add(lee, "VPN", "", :normal, omar), add(lee, "Orders", "", :normal, omar))
  tell(kim, vault, [dev])
  tell(omar, orders, [ann])
  put_in(omar, orders, vault)
  VaultTeam { lee, kim, omar, ann, bo, dev, vault, orders, vpn }
}

fn add(lead: Actor, name: Str, purpose: Str, impact: Impact, keeper: Actor) -> Text {
  lead.send(Server.credentials.add(Details { name, purpose, impact }, keeper.id))
}
