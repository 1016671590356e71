// Four people do things at random, rightly or wrongly, and the server is compared with a plain
// model after each. The model has no receipts. It just forgets who knew a credential when that's
// replaced.
import random
import server/scenarios { wait }
import ./checklists
import ./credentials { listed, make_keeper }
import ./departures { see_off }
import ./keeper { ledger_of }
import ./main { play }
import ./people { Actor, actor, first_lead, invited }
import ./requests { ask }

const names: List<Text> = ["ann", "bo", "cy", "di"]

type Verb =
  | hand_over
  | hand_over_late
  | replace
  | retire
  | restore
  | ask
  | give_up
  | name_keeper
  | leave
  | come_back

// A verb is here as many times as it takes to keep the team busy.
const verbs: List<Verb> = [
  :hand_over, :hand_over, :hand_over, :hand_over_late, :replace, :replace, :retire, :restore,
  :restore, :restore, :ask, :give_up, :name_keeper, :leave, :come_back, :come_back,
]

// People are their positions in `names`.
data Step { verb: Verb, by: Int, whom: Int, version: Int }

data Model {
  id: Text,
  keeper: Int,
  knows: List<Bool>,
  has_access: List<Bool>,
  version: Int = 1,
  is_retired: Bool = false,
}

fn Model.new(id: Text, keeper: Int) -> Model {
  Model { id, keeper, knows: only(keeper), has_access: only(keeper) }
}

fn only(person: Int) -> List<Bool> { List.filled_by(names.size, i => i == person) }

fn names_where(is_wanted: fn(Int) -> Bool) -> List<Text> {
  List.filled_by(names.size, i => i).filter(i => is_wanted(i)).map(i => names[i])
}

// A step that should be refused changes nothing.
fn Model.apply(edit self, edit has_left: List<Bool>, step: Step) {
  Step { verb, by, whom, version } = step
  is_keeper = by == @keeper and not has_left[by]
  may_record = is_keeper and version == @version and not @is_retired
  match verb {
    :hand_over if may_record and not has_left[whom] => @give(whom)
    :hand_over_late if may_record and has_left[whom] => @knows[whom] = true
    :replace if may_record => (@version, @knows) = (version + 1, only(by))
    :retire if may_record => @is_retired = true
    :restore if is_keeper => @is_retired = false
    :give_up if whom != @keeper and not has_left[whom] => @has_access[whom] = false
    :name_keeper if not has_left[whom] => {
      @keeper = whom
      @give(whom)
    }
    :leave | :come_back => has_left[whom] = verb is :leave
    else => {}
  }
}

fn Model.give(edit self, person: Int) {
  @knows[person] = true
  @has_access[person] = true
}

fn send(lead: Actor, edit team: List<Actor>, id: Str, step: Step) {
  (by, whom) = (copy team[step.by], copy team[step.whom])
  match step.verb {
    :hand_over => by.send(Server.keeper.hand_over(id, step.version, [whom.id]))
    :hand_over_late => by.send(Server.keeper.hand_over_late(id, step.version, whom.id))
    :replace => by.send(Server.keeper.record_replacement(id, step.version))
    :retire => by.send(Server.keeper.retire(id, step.version))
    :restore => by.send(Server.keeper.restore(id))
    :ask => ask(whom, id)
    :give_up => whom.send(Server.requests.give_up(id))
    :name_keeper => make_keeper(lead, id, whom)
    :leave => see_off(lead, whom)
    :come_back => {
      lead.send(Server.departures.bring_back(whom.id))
      team[step.whom] = actor(names[step.whom])
    }
  }
}

fn compare(lead: Actor, team: [Actor], model: Model, has_left: [Bool]) {
  (ledger, is_in_use) = (ledger_of(lead, model.id), not model.is_retired)
  knowers = names_where(i => is_in_use and model.knows[i])
  leavers = names_where(i => is_in_use and model.knows[i] and has_left[i])
  expect ledger.knowers.map(it => it.person.name) == knowers
  expect ledger.exposed_to.map(it => it.name) == leavers
  expect (ledger.entry.status is :exposed) == (leavers.size > 0)
    and ledger.entry.version == model.version
  expect ledger.will_need.map(it => it.name)
    == names_where(i => is_in_use and model.has_access[i] and not has_left[i] and i != model.keeper)
  expect knowers == names_where(i => {
    lead.send(Server.checklists.for_person(team[i].id)).to_replace
      .any(it => it.entry.id == model.id)
  })
}

test "the server agrees with a plain model, whatever people do" with scenarios {
  set_time_limit(5m)
  seed = each(1..=6)
  play(() => {
    lead = first_lead()
    var team = names.map(name => invited(name)), has_left = List.filled(names.size, false)
    var models = List.filled_by(2, i => Model(listed(lead, "Key {i}", team[i]), i))
    var rng = random.new(u64(seed))
    for _ in 0..150 {
      edit model = models[rng.below(models.size)]
      step = Step {
        verb: verbs[rng.below(verbs.size)],
        by: if rng.below(4) == 0 { rng.below(names.size) } else { model.keeper },
        whom: rng.below(names.size),
        version: if rng.below(5) == 0 { model.version - 1 } else { model.version },
      }

      send(lead, edit team, model.id, step) catch refusal {
        expect refusal.kind is :invalid | :forbidden | :signed_out
      }

      model.apply(edit has_left, step)
      compare(lead, team, model, has_left)
      wait(10s)
    }
  })
}
