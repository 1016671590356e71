// Four people do things at random, rightly or wrongly, and the server is compared with a plain
// model after each. The model has no receipts. It just forgets who knew a credential when that's
// replaced. This covers what the claims on the queries leave out: that they answer at all, with
// nothing twice and in order, what a checklist shows as dealt with or as retired on someone's own
// word, and the lines that tell of departures and returns.
import random
import server/scenarios { wait }
import ./checklists
import ./credentials { listed, make_keeper }
import ./departures { history_of, see_off }
import ./keeper { ledger_of }
import ./main { play }
import ./people { Actor, actor, first_lead, invited }
import ./requests { ask }
import ./ledgers

const names: List<Text> = ["ann", "bo", "cy", "di"]

type Verb =
  | hand_over
  | hand_over_late
  | replace
  | retire
  | restore
  | ask
  | withdraw
  | give_up
  | end_access
  | name_keeper
  | leave
  | come_back

// A verb is here as many times as it takes to keep the team busy.
const verbs: List<Verb> = [
  :hand_over, :hand_over, :hand_over, :hand_over_late, :replace, :replace, :retire, :restore,
  :restore, :restore, :ask, :ask, :withdraw, :give_up, :end_access, :name_keeper, :leave,
  :come_back, :come_back,
]

// People are their positions in `names`.
data Step { verb: Verb, by: Int, whom: Int, version: Int }

data Model {
  id: Text,
  keeper: Int,
  knows: List<Bool>,
  has_access: List<Bool>,
  has_asked: List<Bool>,
  is_settled: List<Bool>,  // They left knowing it, and it has been replaced or retired since.
  version: Int = 1,
  is_retired: Bool = false,
  retired_by: Int? = none,      // Who retired it last.
  move_lines: List<Text> = [],  // The departures and returns in its history, oldest first.
}

fn Model.new(id: Text, keeper: Int) -> Model {
  nobody = List.filled(names.size, false)
  Model {
    id,
    keeper,
    knows: only(keeper),
    has_access: only(keeper),
    has_asked: nobody,
    is_settled: nobody,
  }
}

fn only(person: Int) -> List<Bool> { List.filled_by(names.size, i => i == person) }

fn names_where(is_wanted: fn(Int) -> Bool) -> List<Text> {
  List.filled_by(names.size, i => i).filter(i => is_wanted(i)).map(i => names[i])
}

// Returns whether the step should be accepted. One that should be refused changes nothing.
fn Model.apply(edit self, edit has_left: List<Bool>, step: Step) -> Bool {
  Step { verb, by, whom, version } = step
  is_keeper = by == @keeper and not has_left[by]
  may_record = is_keeper and version == @version and not @is_retired
  is_outsider = not has_left[whom] and not @has_access[whom]
  match verb {
    :hand_over if may_record and not has_left[whom] => @give(whom)
    :hand_over_late if may_record and has_left[whom] => @knows[whom] = true
    :replace | :retire if may_record => {
      for i in 0..names.size {
        if has_left[i] and @knows[i] { @is_settled[i] = true }
      }

      if verb is :retire {
        (@is_retired, @retired_by) = (true, by)
      } else {
        (@version, @knows) = (version + 1, only(by))
      }
    }
    :restore if is_keeper => @is_retired = false
    :ask if is_outsider and not @has_asked[whom] and not @is_retired => @has_asked[whom] = true
    :withdraw if is_outsider => @has_asked[whom] = false
    :give_up if whom != @keeper and not has_left[whom] => @has_access[whom] = false
    :end_access if whom != @keeper and (is_keeper or (by == whom and not has_left[by])) =>
      @has_access[whom] = false
    :name_keeper if whom != @keeper and not has_left[whom] => {
      @keeper = whom
      @give(whom)
    }
    :leave | :come_back => has_left[whom] = verb is :leave
    else => return false
  }

  true
}

fn Model.give(edit self, person: Int) {
  @knows[person] = true
  @has_access[person] = true
  @has_asked[person] = false
}

fn Model.knows_current(self, person: Int) -> Bool { @knows[person] and not @is_retired }

fn Model.note_move(edit self, person: Int, has_left: Bool) {
  deed = if has_left { "recorded the departure of" } else { "brought back" }
  if @knows_current(person) {
    @move_lines.push("Security lead {deed} {names[person]}, who knows version {@version}.")
  }
}

fn Model.needs_work(self, has_left: [Bool]) -> Bool {
  causes = names_where(i => if has_left[i] {
    @knows[i]
  } else {
    @has_asked[i] or (@has_access[i] and not @knows[i])
  })

  not @is_retired and not causes.is_empty()
}

fn send(lead: Actor, edit team: List<Actor>, id: Str, step: Step) {
  (by, whom) = (copy team[step.by], copy team[step.whom])
  match step.verb {
    :hand_over => by.send(Server.keeper.hand_over(id, step.version, [whom.id]))
    :hand_over_late => by.send(Server.keeper.hand_over_late(id, step.version, whom.id))
    :replace => by.send(Server.keeper.record_replacement(id, step.version))
    :retire => by.send(Server.keeper.retire(id, step.version))
    :restore => by.send(Server.keeper.restore(id))
    :ask => ask(whom, id)
    :withdraw => whom.send(Server.requests.withdraw(id))
    :give_up => whom.send(Server.requests.give_up(id))
    :end_access => by.send(Server.requests.end_access(id, whom.id))
    :name_keeper => make_keeper(lead, id, whom)
    :leave => see_off(lead, whom)
    :come_back => {
      lead.send(Server.departures.bring_back(whom.id))
      team[step.whom] = actor(names[step.whom])
    }
  }
}

fn compare(lead: Actor, model: Model, has_left: [Bool]) {
  (ledger, is_in_use) = (ledger_of(lead, model.id), not model.is_retired)
  knowers = names_where(i => is_in_use and model.knows[i])
  leavers = names_where(i => is_in_use and model.knows[i] and has_left[i])
  expect ledger.knowers.map(it => it.person.name) == knowers
  expect ledger.exposed_to.map(it => it.name) == leavers
  expect (ledger.entry.status is :exposed) == (leavers.size > 0)
    and ledger.entry.version == model.version
  expect ledger.will_need.map(it => it.name)
    == names_where(i => is_in_use and model.has_access[i] and not has_left[i] and i != model.keeper)
  expect ledger.waiting.map(it => it.name) == names_where(
    i => is_in_use and model.has_access[i] and not has_left[i] and not model.knows[i]
  )
  expect ledger.requests.map(it => Text(it.person.name)).sorted()
    == names_where(i => is_in_use and model.has_asked[i] and not has_left[i])
}

// Each person's checklist and to-do list, and the lead's.
fn compare_lists(lead: Actor, team: [Actor], models: [Model], has_left: [Bool]) {
  to_do = models.filter(it => it.needs_work(has_left))
  expect lead.send(Server.ledgers.needing_work()).map(it => it.entry.id) == to_do.map(it => it.id)
  for i, person in team {
    checklist = lead.send(Server.checklists.for_person(person.id))
    expect checklist.to_replace.map(it => (it.entry.id, it.entry.version, it.entry.keeper.name))
      == models.filter(it => it.knows_current(i)).map(it => (it.id, it.version, names[it.keeper]))
    expect checklist.settled.map(it => it.entry.id)
      == models.filter(it => it.is_settled[i] and not it.knows_current(i)).map(it => it.id)
    expect checklist.own_retirements.map(it => it.entry.id)
      == models.filter(it => it.is_retired and it.retired_by == i).map(it => it.id)
    expect checklist.cleared_by_return.map(it => it.id)
      == models
        .filter(it => names_where(j => has_left[j] and it.knows_current(j)) == [names[i]])
        .map(it => it.id)
    if has_left[i] {
      expect person.send(Server.ledgers.needing_work()) fails e and e.kind is :signed_out
    } else {
      expect person.send(Server.ledgers.needing_work()).map(it => it.entry.id)
        == to_do.filter(it => it.keeper == i).map(it => it.id)
    }
  }
}

// `moves` has each person's departures and returns, oldest first.
fn compare_moves(lead: Actor, team: [Actor], models: [Model], moves: [List<Text>]) {
  for i, person in team {
    expect lead.send(Server.departures.lines(person.id)).reversed().map(it => it.text) == moves[i]
  }

  for model in models {
    expect history_of(lead, model.id).filter(it => it.contains("who knows")) == model.move_lines
  }
}

test "the server agrees with a plain model, whatever people do" with scenarios {
  set_time_limit(5m)
  seed = each(1..=6)
  play(() => {
    lead = first_lead()
    var team = names.map(name => invited(name)), has_left = List.filled(names.size, false)
    var models = List.filled_by(2, i => Model(listed(lead, "Key {i}", team[i]), i))
    var moves = List.filled(names.size, List<Text>())
    var rng = random.new(u64(seed))
    for _ in 0..150 {
      edit model = models[rng.below(models.size)]
      step = Step {
        verb: verbs[rng.below(verbs.size)],
        by: if rng.below(4) == 0 { rng.below(names.size) } else { model.keeper },
        whom: rng.below(names.size),
        version: if rng.below(5) == 0 { model.version - 1 } else { model.version },
      }

      var was_accepted = true
      send(lead, edit team, model.id, step) catch refusal {
        expect refusal.kind is :invalid | :forbidden | :signed_out
        was_accepted = false
      }

      had_left = copy has_left[step.whom]
      expect was_accepted == model.apply(edit has_left, step)
      compare(lead, model, has_left)
      if step.verb is :come_back {
        for edit other in models { other.is_settled[step.whom] = false }
      }

      if has_left[step.whom] != had_left {
        deed = if had_left { "brought them back" } else { "recorded their departure" }
        moves[step.whom].push("Security lead {deed}.")
        for edit other in models { other.note_move(step.whom, has_left: not had_left) }
      }

      compare_lists(lead, team, models, has_left)
      wait(10s)
    }

    compare_moves(lead, team, models, moves)
  })
}
