// Calls that are sent at about the same time. Each test checks every reply, and what was saved.
import calls { ExportCall, Seen }
import tasks
import server/scenarios { anonymous, checkpoint, wait }
import ./checklists
import ./colleagues
import ./credentials
import ./departures
import ./history
import ./keeper
import ./main { play }
import ./people
import ./reset
import ./storage { Storage }
import ./testing/actors { Actor, actor, first_lead, invited, invitee, mailed_code }
import ./testing/readouts { exposed_to, history_of, known_to, ledger_of }
import ./testing/steps { see_off, tell }
import ./testing/teams { SmallTeam, VaultTeam, small_team, vault_team }

with scenarios

// Sends the calls together, and returns each one's status. A whole server is slow to start, so one
// `simulate` only tries about ten orders. This runs one for each head start or delay of the last
// call.
fn race(racing: [(Actor, ExportCall<()>)]) -> List<Int> {
  head_start_ms = each(-10..=10)
  simulate(only: [], () => tasks.map_index(racing.size, i => {
    delay_ms = if i == racing.size - 1 { -head_start_ms } else { head_start_ms }
    if delay_ms > 0 { wait(1ms * delay_ms) }
    (caller, call) = racing[i]
    caller.client.post_call(call).status()
  }))
}

test "a handover that races two replacements never lands on the new version" {
  set_time_limit(5m)
  play(() => {
    SmallTeam { kim, ann, vpn, .. } = small_team()
    replacing = (kim, Server.keeper.record_replacement(vpn, 1))
    statuses = race([replacing, replacing, (kim, Server.keeper.hand_over(vpn, 1, [ann.id]))])
    expect statuses[..2].sorted() == [200, 400] and statuses[2] is 200 | 400
    expect ledger_of(kim, vpn).entry.version == 2 and known_to(kim, vpn) == ["Kim"]

    var lines: List<Text> = ["Kim replaced it with version 2."]
    if statuses[2] == 200 { lines.insert(0, "Kim gave version 1 to Ann.") }
    expect history_of(kim, vpn) == lines
  })
}

test "a handover that races a departure either exposes the credential or is refused" {
  set_time_limit(5m)
  play(() => {
    SmallTeam { lead, kim, ann, vpn, .. } = small_team()
    statuses = race([
      (kim, Server.keeper.hand_over(vpn, 1, [ann.id])),
      (lead, Server.departures.record(ann.id)),
    ])

    leavers = exposed_to(kim, vpn)
    expect (statuses == [200, 200] and leavers == ["Ann"])
      or (statuses == [400, 200] and leavers.is_empty())
  })
}

test "of two leads who see each other off at once, one stays" {
  set_time_limit(5m)
  play(() => {
    SmallTeam { lead, kim, ann, .. } = small_team()
    lead.send(Server.people.set_role(ann.id, :lead))
    statuses =
      race([(lead, Server.departures.record(ann.id)), (ann, Server.departures.record(lead.id))])
    left =
      kim.send(Server.colleagues.everyone()).filter(it => it.left_at is not none).map(it => it.id)
    expect (statuses == [200, 401] and left == [ann.id])
      or (statuses == [401, 200] and left == [lead.id])
  })
}

test "returns that race a departure leave a record that alternates, and agrees with the history" {
  set_time_limit(5m)
  play(() => {
    SmallTeam { lead, kim, ann, bo, vpn } = small_team()
    lead.send(Server.people.set_role(ann.id, :lead))
    tell(kim, vpn, [bo])
    see_off(lead, bo)
    (returning, leaving) = (Server.departures.bring_back(bo.id), Server.departures.record(bo.id))
    expect race([(lead, returning), (ann, returning), (ann, leaving)]) == [200, 200, 200]

    moves = lead.send(Server.departures.lines(bo.id)).reversed()
    lines = kim.send(Server.history.lines(vpn)).reversed()[2..]
    expect 2 <= moves.size <= 4 and lines.size == moves.size
    expect exposed_to(kim, vpn).size == moves.size % 2
    for i, move in moves {
      expect [move, lines[i]].all(it => it.text.contains("departure") == (i % 2 == 0))
      expect move.at == lines[i].at and move.text.cut(' ').0 == lines[i].text.cut(' ').0
    }
  })
}

test "a keeper whose departure is being recorded can't retire a credential after it" {
  set_time_limit(5m)
  play(() => {
    SmallTeam { lead, kim, vpn, .. } = small_team()
    statuses = race([(kim, Server.keeper.retire(vpn, 1)), (lead, Server.departures.record(kim.id))])
    checklist = lead.send(Server.checklists.for_person(kim.id))
    expect (statuses == [200, 200] and checklist.to_replace.is_empty())
      or (statuses == [401, 200] and checklist.to_replace.size == 1)
    expect checklist.own_retirements.size + checklist.to_replace.size == 1
      and checklist.settled.is_empty()
    expect checklist.left_at is some(left_at)
      and lead.send(Server.history.lines(vpn)).all(it => it.at <= left_at)
  })
}

test "a handover that races a change of keeper comes before it or is refused" {
  set_time_limit(5m)
  play(() => {
    SmallTeam { lead, kim, ann, bo, vpn } = small_team()
    statuses = race([
      (kim, Server.keeper.hand_over(vpn, 1, [ann.id])),
      (lead, Server.credentials.name_keeper(vpn, Seen.of(kim.id), bo.id)),
    ])
    expect statuses[0] is 200 | 403 and statuses[1] == 200

    var lines: List<Text> = ["Security lead made Bo its keeper."]
    if statuses[0] == 200 { lines.insert(0, "Kim gave version 1 to Ann.") }
    expect history_of(bo, vpn) == lines and known_to(bo, vpn).has("Ann") == (statuses[0] == 200)
  })
}

test "of two keepers who would close a loop between them, one is refused" {
  set_time_limit(5m)
  play(() => {
    VaultTeam { kim, omar, vault, orders, vpn, .. } = vault_team()
    statuses = race([
      (omar, Server.storage.store_in(vpn, orders)),
      (kim, Server.storage.store_in(vault, vpn)),
    ])
    Storage { holders, contents, .. } = kim.send(Server.storage.one(vpn))
    expect statuses.sorted() == [200, 400]
    expect [holders.size, contents.size] == if statuses[0] == 200 { [1, 0] } else { [0, 1] }
  })
}

test "a link that races its inviter's departure is either used before it, or refused" {
  set_time_limit(5m)
  play(() => {
    (lead, mal, since) = (first_lead(), invited("Mal", :lead), checkpoint())
    di = Actor { id: invitee(mal, "Di"), client: anonymous() }
    statuses = race([
      (di, Server.reset.set_password(mailed_code("di", since), "a-password")),
      (lead, Server.departures.record(mal.id)),
    ])

    presence = lead.send(Server.people.one(di.id)).presence
    expect (statuses == [200, 200] and actor("di").id == di.id)
      or (statuses == [400, 200] and presence is :invited)
  })
}
