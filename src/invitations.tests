// What a departure does to the invitations that the leaver made.
import random
import server/scenarios {
  Checkpoint, anonymous, checkpoint, kill, move_clock, set_peer, start, wait,
}
import ./account { mailed_code }
import ./departures { see_off, welcome_back }
import ./keeper { known_to }
import ./main { play }
import ./people { Actor, actor, first_lead, invited }
import ./roles { Role }
import ./sample_team { VaultTeam, vault_team }
import ./credentials
import ./reset

with scenarios

// Someone who has been invited, and the code that they were mailed.
data Link { id: Text, code: Text }

fn invite(lead: Actor, name: Str, role: Role = :engineer) -> Link {
  since = checkpoint()
  lead.send(Server.people.invite(name, "{name.lower_ascii()}@example.com", role))
  Link { id: id_of(lead, name), code: mailed_code(name, since) }
}

fn id_of(lead: Actor, name: Str) -> Text {
  lead.send(Server.people.list()).first_where(it => it.name == name)?.id else panic("not listed")
}

fn lets_in(code: Str) -> Bool {
  anonymous().send(Server.reset.set_password(code, "a-password")) catch refusal {
    expect refusal.message == "This link has been used or has expired."
    return false
  }

  true
}

test "a departure ends the links that the leaver sent, and only inviting again makes a new one" {
  play(() => {
    VaultTeam { lee, kim, vault, .. } = vault_team()
    mal = invited("Mal", :lead)
    (contractor, di, ed) = (invite(mal, "Contractor", :lead), invite(mal, "Di"), invite(lee, "Ed"))
    kim.send(Server.keeper.hand_over(vault, 1, [di.id]))
    lee.send(Server.people.set_role(mal.id, :engineer))
    see_off(lee, mal)
    expect not lets_in(contractor.code) and not lets_in(di.code)
    kill()
    start([])
    expect not lets_in(contractor.code) and not lets_in(di.code) and lets_in(ed.code)
    expect known_to(kim, vault) == ["Dev", "Di", "Kim"]
    expect lee.send(Server.credentials.one(vault)).status is :in_use

    since = checkpoint()
    lee.send(Server.people.invite_again(di.id))
    expect not lets_in(di.code) and lets_in(mailed_code("di", since))
    expect actor("di").send(Server.credentials.one(vault)).standing is :up_to_date
    welcome_back(lee, mal)
    expect not lets_in(contractor.code)
  })
}

fn resume_mail() {
  set_peer("smtp", :ok, optional: true)
  wait(2h)  // A mail is tried at least once an hour.
}

test "no link is mailed after its inviter has left, even if it was queued or is asked for" {
  play(() => {
    (lee, mal) = (first_lead(), invited("Mal", :lead))
    set_peer("smtp", :down)
    mal.send(Server.people.invite("Di", "di@example.com", :lead))
    wait(1m)
    see_off(lee, mal)
    since = checkpoint()
    resume_mail()
    anonymous().send(Server.reset.send_link("di@example.com"))
    wait(1h)
    expect since.outgoing_calls("MAIL").is_empty()
  })
}

// ## A plain model
// Two leads invite people, leave and come back at random, while the mail and the server come and
// go.

const lead_names: List<Text> = ["Mal", "Nia"]

type Verb =
  | invite
  | invite_again
  | lead_leaves
  | lead_returns
  | guest_leaves
  | guest_returns
  | forget_password
  | stop_mail
  | resume_mail
  | restart
  | set_clock_back
  | try_links

// `inviters` are positions in `lead_names`. `has_link` is whether they should be able to get in.
data Guest {
  id: Text,
  name: Text,
  inviters: List<Int>,
  has_link: Bool = true,
  has_accepted: Bool = false,
  has_left: Bool = false,
}

// Tries every code that they've ever been mailed.
fn gets_in(guest: Guest, since: Checkpoint) -> Bool {
  since.outgoing_calls("MAIL {guest.name}@example.com")
    .map(mail => Text(mail.body.cut('#').1?.lines().first() else panic("each mail has a link")))
    .any(code => lets_in(code))
}

test "someone gets in exactly if they've been sent a link since any of their inviters last left" {
  set_time_limit(5m)
  var rng = random.new(u64(each(1..=12)))
  play(() => {
    lee = first_lead()
    var leads = lead_names.map(name => invited(name, :lead)), is_away = [false, false]
    var guests = List<Guest>(), is_mail_stopped = false
    since = checkpoint()
    for _ in 0..100 {
      verb = if guests.is_empty() { Verb.invite } else { Verb.all[rng.below(Verb.all.size)] }
      (by, at) = (rng.below(leads.size), max(0, guests.size - 1 - rng.below(3)))
      match verb {
        :invite if not is_away[by] => {
          name: Text = "guest{guests.size}"
          role = Role.all[rng.below(Role.all.size)]
          leads[by].send(Server.people.invite(name, "{name}@example.com", role))
          guests.push(Guest { id: id_of(lee, name), name, inviters: [by] })
        }
        :invite_again if not (is_away[by] or guests[at].has_accepted or guests[at].has_left) => {
          leads[by].send(Server.people.invite_again(guests[at].id))
          guests[at].inviters.push(by)
          guests[at].has_link = true
        }
        :lead_leaves if not is_away[by] => {
          see_off(lee, leads[by])
          is_away[by] = true
          for edit guest in guests {
            if guest.inviters.has(by) { guest.has_link = false }
          }
        }
        :lead_returns => {
          welcome_back(lee, leads[by])
          (leads[by], is_away[by]) = (actor(lead_names[by].lower_ascii()), false)
        }
        :guest_leaves => {
          lee.send(Server.departures.record(guests[at].id))
          (guests[at].has_left, guests[at].has_link) = (true, false)
        }
        :guest_returns => {
          lee.send(Server.departures.bring_back(guests[at].id))
          guests[at].has_left = false
        }
        :forget_password if not guests[at].has_accepted => {
          wait(11m)  // Until then, no second mail is sent.
          anonymous().send(Server.reset.send_link("{guests[at].name}@example.com"))
        }
        :stop_mail => {
          set_peer("smtp", :down, optional: true)  // There may be no mail to send meanwhile.
          is_mail_stopped = true
        }
        :resume_mail | :try_links if is_mail_stopped => {
          resume_mail()
          is_mail_stopped = false
        }
        :restart => {
          kill()
          start([])
        }
        :set_clock_back => move_clock(-2m)
        :try_links if not guests[at].has_accepted => {
          wait(10m)
          expect gets_in(guests[at], since) == guests[at].has_link
          guests[at].has_accepted = guests[at].has_link
        }
        else => {}
      }
    }

    resume_mail()
    for guest in guests {
      if not guest.has_accepted {
        expect gets_in(guest, since) == guest.has_link
      } else if not guest.has_left {
        expect actor(guest.name).id == guest.id
      }
    }
  })
}
