// Making and withdrawing invitations, and what a departure does to those that the leaver made.
import random
import test_tabs { BrowserTab, css }
import server/scenarios {
  Checkpoint, anonymous, becomes_true, checkpoint, kill, move_clock, set_peer, start, wait,
}
import ./account
import ./credentials { Details }
import ./departures
import ./keeper
import ./main { play }
import ./people
import ./reset
import ./roles { Role }
import ./testing/actors { actor, first_lead, invited, invitee, mailed_code }
import ./testing/readouts { known_to }
import ./testing/steps { see_off, tell, welcome_back }
import ./testing/teams { VaultTeam, vault_team }

with scenarios

test "inviting someone again, or withdrawing the invitation, ends their link" with test_tabs {
  play(() => {
    (lead, at_first) = (first_lead(), checkpoint())
    (ann_id, first_code) = (invitee(lead, "Ann"), mailed_code("ann", at_first))
    later = checkpoint()
    lead.send(Server.people.invite_again(ann_id))
    second_code = mailed_code("ann", later)
    expect anonymous().send(Server.reset.set_password(first_code, "a-password")) fails _

    tab = lead.open_tab("/people/{ann_id}")
    tab.click("Account of Ann")
    tab.click("Withdraw the invitation")
    expect tab.address() == "/people"
    expect anonymous().send(Server.reset.set_password(second_code, "a-password")) fails _
    expect lead.send(Server.people.list()).size == 1
  })
}

test "an invitation can't take over the address of someone who is already invited" {
  play(() => {
    (lead, since) = (first_lead(), checkpoint())
    (_, code) = (invitee(lead, "Ann"), mailed_code("ann", since))
    expect lead.send(Server.people.invite("Bo", "ANN@example.com", :lead)) fails e
      and e.message == "Ann has already been invited at that address."
    anonymous().send(Server.reset.set_password(code, "a-password"))
    me = actor("ann").send(Server.account.me())
    expect me.name == "Ann" and not me.is_lead
  })
}

test "an invitation can't be withdrawn from someone who knows a credential" {
  play(() => {
    lead = first_lead()
    ann_id = invitee(lead, "Ann")
    _ = lead.send(Server.credentials.add(Details { name: "VPN" }, ann_id))
    expect lead.send(Server.people.withdraw(ann_id)) fails e
      and e.message.contains("Record their departure")
    expect lead.send(Server.people.list()).size == 2
  })
}

// ## When the inviter leaves

fn lets_in(code: Str) -> Bool {
  anonymous().send(Server.reset.set_password(code, "a-password")) catch refusal {
    expect refusal.message == "This link has been used or has expired."
    return false
  }

  true
}

test "a departure ends the links that the leaver sent, and only inviting again makes a new one" {
  play(() => {
    VaultTeam { lee, kim, vault, .. } = vault_team()
    (mal, at_first) = (invited("Mal", :lead), checkpoint())
    (_, di_id, _) = (invitee(mal, "Contractor", :lead), invitee(mal, "Di"), invitee(lee, "Ed"))
    contractors_code = mailed_code("contractor", at_first)
    (dis_code, eds_code) = (mailed_code("di", at_first), mailed_code("ed", at_first))
    kim.send(Server.keeper.hand_over(vault, 1, [di_id]))
    lee.send(Server.people.set_role(mal.id, :engineer))
    see_off(lee, mal)
    expect not lets_in(contractors_code) and not lets_in(dis_code)
    kill()
    start([])
    expect not lets_in(contractors_code) and not lets_in(dis_code) and lets_in(eds_code)
    expect known_to(kim, vault) == ["Dev", "Di", "Kim"]
    expect lee.send(Server.credentials.one(vault)).status is :in_use

    since = checkpoint()
    lee.send(Server.people.invite_again(di_id))
    expect not lets_in(dis_code) and lets_in(mailed_code("di", since))
    expect actor("di").send(Server.credentials.one(vault)).standing is :up_to_date
    welcome_back(lee, mal)
    expect not lets_in(contractors_code)
  })
}

fn resume_mail() {
  set_peer("smtp", :ok, optional: true)
  wait(2h)  // A mail is tried at least once an hour.
}

test "no link is mailed after its inviter has left, even if it was queued or is asked for" {
  play(() => {
    (lee, mal) = (first_lead(), invited("Mal", :lead))
    set_peer("smtp", :down)
    mal.send(Server.people.invite("Di", "di@example.com", :lead))
    wait(1m)
    see_off(lee, mal)
    since = checkpoint()
    resume_mail()
    anonymous().send(Server.reset.send_link("di@example.com"))
    wait(1h)
    expect since.outgoing_calls("MAIL").is_empty()
  })
}

fn rows(tab: BrowserTab) -> List<Text> { tab.texts(css("#invited li > div")) }

test "a person's page lists those they invited who haven't left, before the departure and after"
    with test_tabs {
  play(() => {
    VaultTeam { lee, kim, .. } = vault_team()
    (mal, since) = (invited("Mal", :lead), checkpoint())
    (_, contractor_id) = (invitee(mal, "Cy"), invitee(mal, "Contractor", :lead))
    expect lets_in(mailed_code("cy", since))
    tab = lee.open_tab("/people/{mal.id}")
    waiting: Text = "Contractor Security lead · contractor@example.com Hasn't accepted"
    ended: Text = "{waiting}, and a departure has ended their link"
    cy: Text = "Cy Engineer · cy@example.com"
    expect rows(tab) == [waiting, cy] and tab.is_visible("People they invited")
    expect tab.has_text(css("#invited > p"), "Check that none of these is their own account.")

    tab.click("Record departure")
    expect tab.has_text(css("dialog"), "0 credentials will have to be replaced")
    tab.click("Yes, they've left")
    expect rows(tab) == [ended, cy]
    expect tab.is_visible("Nothing that they were told is still in use.")
    expect not tab.is_visible("Copy the list")

    see_off(lee, actor("cy"))
    tab.reload()
    expect rows(tab) == [ended]
    lee.send(Server.people.invite_again(contractor_id))
    expect becomes_true(15s, () => rows(tab) == [waiting])
    lee.send(Server.people.withdraw(contractor_id))
    for person in [mal, kim] {
      page = lee.open_tab("/people/{person.id}")
      expect page.is_visible("All people") and not page.is_visible("People they invited")
    }
  })
}

test "the people they invited are in order whatever the case, and aren't counted or copied"
    with test_tabs {
  play(() => {
    VaultTeam { lee, omar, vpn, .. } = vault_team()
    mal = invited("Mal", :lead)
    for name in ["Zoe", "di", "Ed"] { _ = invitee(mal, name) }
    tell(omar, vpn, [mal])
    see_off(lee, mal)
    tab = lee.open_tab("/people/{mal.id}")
    expect tab.texts(css("#invited a")) == ["di", "Ed", "Zoe"]
      and tab.is_visible("0 of 1 dealt with")
    tab.click("Copy the list")
    expect tab.copied()
      == "Keys to change for Mal\n\n- [ ] VPN, version 1. Keeper: Omar. Then tell nobody.\n"
  })
}

// ## A plain model
// Two leads invite people, leave and come back at random, while the mail and the server come and
// go.

const lead_names: List<Text> = ["Mal", "Nia"]

type Verb =
  | invite
  | invite_again
  | lead_leaves
  | lead_returns
  | guest_leaves
  | guest_returns
  | forget_password
  | stop_mail
  | resume_mail
  | restart
  | set_clock_back
  | try_links

// `inviters` are positions in `lead_names`. `has_link` is whether they should be able to get in.
data Guest {
  id: Text,
  name: Text,
  inviters: List<Int>,
  has_link: Bool = true,
  has_accepted: Bool = false,
  has_left: Bool = false,
}

fn Guest.link(self) -> LinkStatus {
  if @has_accepted { :accepted } else if @has_link { :waiting } else { :ended }
}

// Tries every code that they've ever been mailed.
fn gets_in(guest: Guest, since: Checkpoint) -> Bool {
  since.outgoing_calls("MAIL {guest.name}@example.com")
    .map(mail => Text(mail.body.cut('#').1?.lines().first() else panic("each mail has a link")))
    .any(code => lets_in(code))
}

test "someone gets in exactly if they've been sent a link since any of their inviters last left" {
  set_time_limit(5m)
  var rng = random.new(u64(each(1..=12)))
  play(() => {
    lee = first_lead()
    var leads = lead_names.map(name => invited(name, :lead)), is_away = [false, false]
    var guests = List<Guest>(), is_mail_stopped = false
    since = checkpoint()
    for _ in 0..100 {
      verb = if guests.is_empty() { Verb.invite } else { Verb.all[rng.below(Verb.all.size)] }
      (by, at) = (rng.below(leads.size), max(0, guests.size - 1 - rng.below(3)))
      match verb {
        :invite if not is_away[by] => {
          name: Text = "guest{guests.size}"
          role = Role.all[rng.below(Role.all.size)]
          guests.push(Guest { id: invitee(leads[by], name, role), name, inviters: [by] })
        }
        :invite_again if not (is_away[by] or guests[at].has_accepted or guests[at].has_left) => {
          leads[by].send(Server.people.invite_again(guests[at].id))
          guests[at].inviters.push(by)
          guests[at].has_link = true
        }
        :lead_leaves if not is_away[by] => {
          see_off(lee, leads[by])
          is_away[by] = true
          for edit guest in guests {
            if guest.inviters.has(by) { guest.has_link = false }
          }
        }
        :lead_returns => {
          welcome_back(lee, leads[by])
          (leads[by], is_away[by]) = (actor(lead_names[by].lower_ascii()), false)
        }
        :guest_leaves => {
          lee.send(Server.departures.record(guests[at].id))
          (guests[at].has_left, guests[at].has_link) = (true, false)
        }
        :guest_returns => {
          lee.send(Server.departures.bring_back(guests[at].id))
          guests[at].has_left = false
        }
        :forget_password if not guests[at].has_accepted => {
          wait(11m)  // Until then, no second mail is sent.
          anonymous().send(Server.reset.send_link("{guests[at].name}@example.com"))
        }
        :stop_mail => {
          set_peer("smtp", :down, optional: true)  // There may be no mail to send meanwhile.
          is_mail_stopped = true
        }
        :resume_mail | :try_links if is_mail_stopped => {
          resume_mail()
          is_mail_stopped = false
        }
        :restart => {
          kill()
          start([])
        }
        :set_clock_back => move_clock(-2m)
        :try_links if not guests[at].has_accepted => {
          wait(10m)
          expect gets_in(guests[at], since) == guests[at].has_link
          guests[at].has_accepted = guests[at].has_link
        }
        else => {}
      }

      listed = guests.filter(it => it.inviters.has(by) and not it.has_left).sorted_by(it => it.name)
      expect lee.send(Server.invitations.made_by(leads[by].id)).map(it => (it.id, it.link))
        == listed.map(it => (it.id, it.link()))
    }

    resume_mail()
    for guest in guests {
      if not guest.has_accepted {
        expect gets_in(guest, since) == guest.has_link
      } else if not guest.has_left {
        expect actor(guest.name).id == guest.id
      }
    }
  })
}
