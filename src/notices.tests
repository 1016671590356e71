import calls { Seen }
import random
import server/scenarios { Checkpoint, checkpoint, last_as_reply, wait }
import ./credentials
import ./history
import ./keeper
import ./main { play }
import ./requests
import ./testing/actors { invitee }
import ./testing/readouts { mail_count }
import ./testing/steps {
  ask, listed, make_keeper, pull_out, put_in, rotate, see_off, tell, welcome_back,
}
import ./testing/teams { SampleTeam, SmallTeam, VaultTeam, sample_team, small_team, vault_team }

with scenarios

fn last_mail(name: Str, since: Checkpoint) -> Text {
  last_as_reply(since.outgoing_calls("MAIL {name}@example.com")).body
}

test "a departure mails each keeper who has something to replace, once, and names nothing" {
  play(() => {
    SampleTeam { lena, bo, dev, .. } = sample_team()
    wait(1m)
    since = checkpoint()
    see_off(lena, bo)
    wait(1m)
    expect ["kim", "omar"].map(name => mail_count(name, since)) == [1, 0]

    // Dev knows two of Kim's credentials and one of Omar's.
    for _ in 0..2 { see_off(lena, dev) }
    wait(1m)
    expect ["kim", "omar", "ann", "dev"].map(name => mail_count(name, since)) == [2, 1, 0, 0]
    text = last_mail("omar", since)
    expect text.contains("Your to-do list has the details: https://app.example")
    expect text.contains("has to be replaced")
      and not text.contains("Orders")
      and not text.contains("Dev")
  })
}

test "a keeper hears of a request and of being named, unless they have left" {
  play(() => {
    SmallTeam { lead, kim, ann, bo, vpn } = small_team()
    since = checkpoint()
    ask(ann, vpn)
    wait(1m)
    see_off(lead, kim)
    ask(lead, vpn)
    make_keeper(lead, vpn, bo)
    wait(1m)
    expect mail_count("kim", since) == 1 and last_mail("kim", since).contains("has requested")
    expect last_mail("bo", since).contains("made the keeper")
  })
}

test "a former keeper is told, unless they made the change, and the mail names nothing" {
  play(() => {
    SmallTeam { lead, ann, vpn, .. } = small_team()
    (mailboxes, since) = (["kim", "admin", "ann"], checkpoint())
    make_keeper(lead, vpn, lead)
    wait(1m)
    expect mailboxes.map(name => mail_count(name, since)) == [1, 0, 0]
    text = last_mail("kim", since)
    expect text.contains("Your to-do list has the ones that you still keep: https://app.example")
    expect text.contains("A credential that you kept has a new keeper")
      and not ["VPN", "Kim", "Security lead"].any(name => text.contains(name))

    make_keeper(lead, vpn, ann)
    expect make_keeper(lead, vpn, ann) fails _
    wait(1m)
    expect mailboxes.map(name => mail_count(name, since)) == [1, 0, 1]
  })
}

test "a former keeper who has left, or hasn't accepted their invitation, isn't told" {
  play(() => {
    SmallTeam { lead, kim, ann, vpn, .. } = small_team()
    cy_id = invitee(lead, "Cy")
    see_off(lead, kim)
    wait(1m)
    since = checkpoint()
    lead.send(Server.credentials.name_keeper(vpn, Seen.of(kim.id), cy_id))
    lead.send(Server.credentials.name_keeper(vpn, Seen.of(cy_id), ann.id))
    wait(1m)
    expect ["kim", "cy", "ann"].map(name => mail_count(name, since)) == [0, 0, 1]
  })
}

// How many mails this sends to Kim, and how many to Omar.
fn mails_from(change: fn()) -> List<Int> {
  wait(1m)
  since = checkpoint()
  change()
  wait(1m)
  ["kim", "omar"].map(name => mail_count(name, since))
}

test "a keeper hears that a credential is at risk, and again when it has no holder to wait for" {
  play(() => {
    VaultTeam { lee, kim, omar, dev, vault, orders, .. } = vault_team()
    since = checkpoint()
    expect mails_from(() => see_off(lee, dev)) == [1, 1]
    first = last_mail("omar", since)
    expect mails_from(() => rotate(kim, vault)) == [0, 1]
    second = last_mail("omar", since)
    expect first.contains("has to be replaced") and second.contains("is now ready to be replaced")
    expect not ["Vault", "Orders", "Dev", "Kim"].any(name => (first + second).contains(name))
    expect mails_from(() => rotate(omar, orders)) == [0, 0]
  })
}

test "a departure sends one mail, whatever it exposes and puts at risk, and none if nothing's new" {
  play(() => {
    VaultTeam { lee, kim, omar, bo, dev, vault, orders, vpn, .. } = vault_team()
    put_in(omar, vpn, orders)
    tell(kim, vault, [bo])
    if each(false, true) { tell(omar, listed(lee, "Wi-Fi", omar), [dev]) }
    expect mails_from(() => see_off(lee, dev)) == [1, 1]
    expect mails_from(() => see_off(lee, bo)) == [1, 0]
  })
}

test "a keeper hears when a holder is put back in use, handed over late or stored by another" {
  play(() => {
    VaultTeam { lee, kim, omar, bo, dev, vault, orders, .. } = vault_team()
    safe = listed(lee, "Safe", bo)
    kim.send(Server.keeper.retire(vault, 1))
    for leaver in [dev, bo] { see_off(lee, leaver) }
    rotate(omar, orders)
    expect mails_from(() => kim.send(Server.keeper.restore(vault))) == [0, 1]

    for (keeper, id) in [(kim, vault), (omar, orders)] { rotate(keeper, id) }
    expect mails_from(() => kim.send(Server.keeper.hand_over_late(vault, 2, dev.id))) == [0, 1]

    for (keeper, id) in [(kim, vault), (omar, orders)] { rotate(keeper, id) }
    expect mails_from(() => put_in(kim, vault, safe)) == [0, 1]
  })
}

test "the wait only ends with the last holder, and nobody is told of their own change" {
  play(() => {
    VaultTeam { lee, kim, omar, dev, vault, orders, .. } = vault_team()
    safe = listed(lee, "Safe", kim)
    tell(kim, safe, [dev])
    put_in(omar, orders, safe)
    see_off(lee, dev)
    expect mails_from(() => rotate(kim, vault)) == [0, 0]
    expect mails_from(() => kim.send(Server.keeper.retire(safe, 1))) == [0, 1]
    expect mails_from(() => kim.send(Server.keeper.restore(safe))) == [0, 0]
    expect mails_from(() => pull_out(omar, orders, safe)) == [0, 0]
  })
}

test "a return mails a keeper whose credential stops waiting, or is now only at risk" {
  play(() => {
    VaultTeam { lee, ann, dev, .. } = vault_team()
    for leaver in [ann, dev] { see_off(lee, leaver) }
    (first, last) = each((ann, dev), (dev, ann))
    expect mails_from(() => welcome_back(lee, first)) == [0, 1]
    expect mails_from(() => welcome_back(lee, last)) == [0, 0]
  })
}

test "a keeper who has news of both kinds gets the mail that there's more to replace" {
  play(() => {
    VaultTeam { lee, kim, omar, ann, bo, dev, vpn, .. } = vault_team()
    (safe, waiting) = (listed(lee, "Safe", kim), each(vpn, listed(lee, "Wi-Fi", omar)))
    tell(kim, safe, [ann])
    tell(omar, waiting, [bo])
    put_in(omar, waiting, safe)
    for leaver in [ann, bo, dev] { see_off(lee, leaver) }

    // This ends the wait for Safe, and leaves Orders at risk.
    since = checkpoint()
    expect mails_from(() => welcome_back(lee, ann)) == [0, 1]
    expect last_mail("omar", since).contains("has to be replaced")
  })
}

test "requesting and withdrawing over and over doesn't fill a keeper's mailbox" {
  play(() => {
    SmallTeam { ann, vpn, .. } = small_team()
    since = checkpoint()
    for _ in 0..30 {
      _ = ann.client.post_call(Server.requests.make(vpn, ""))
      ann.send(Server.requests.withdraw(vpn))
    }

    wait(1m)
    expect mail_count("kim", since) == 5
  })
}

// These are all the changes that someone who isn't a keeper or a lead can make.
test "in a day, each engineer can cause five mails and ten lines for each credential" {
  set_time_limit(5m)
  seed = each(1..=2)
  play(() => {
    SmallTeam { lead, kim, ann, bo, vpn } = small_team()
    (engineers, ids) = ([ann, bo], [vpn, listed(lead, "Wi-Fi", kim)])
    wait(1m)
    var rng = random.new(u64(seed))
    for day in 1..=2 {
      since = checkpoint()
      for _ in 0..500 {
        (engineer, id) = (engineers[rng.below(2)], ids[rng.below(2)])
        choices = [
          Server.requests.make(id, ""),
          Server.requests.withdraw(id),
          Server.requests.give_up(id),
          Server.requests.end_access(id, engineer.id),
        ]
        engineer.send(choices[rng.below(choices.size)]) catch refusal {
          expect refusal.kind is :invalid
        }
      }

      for id in ids {
        for engineer in engineers { engineer.send(Server.requests.withdraw(id)) }
        expect kim.send(Server.history.lines(id)).size == 1 + day * engineers.size * 10
      }

      wait(23h)
      expect mail_count("kim", since) == engineers.size * ids.size * 5
      expect ask(ann, vpn) fails e and e.message.contains("5 times in a day")
      wait(1h)
    }
  })
}

test "mail that an earlier build queued keeps its topic" {
  expect json.decode<List<Topic>>(`["exposed", "unblocked"]`)
    == [:has_to_be_replaced, :ready_to_replace]
}
