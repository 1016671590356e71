// Four people do things at random, rightly or wrongly, and the server is compared with a plain
// model after each. The model has no receipts. It just forgets who knew a credential when that's
// replaced. This covers what the claims on the queries leave out: that they answer at all, with
// nothing twice and in order, what a checklist shows as dealt with or as retired on someone's own
// word, the lines that tell of departures and returns, and who is mailed. To find who could have
// read what, it looks at every holder after every step, until nothing changes. It keeps each
// reader's routes as it goes, where the server works them out afterward from the histories.
import random
import server/scenarios { Checkpoint, checkpoint, kill, move_clock, start, wait }
import ./checklists
import ./credentials { Status }
import ./departures
import ./keeper
import ./ledgers
import ./main { play }
import ./requests
import ./storage
import ./testing/actors { Actor, actor, first_lead, invited }
import ./testing/readouts { history_of, ledger_of, mail_count }
import ./testing/steps { ask, listed, make_keeper, pull_out, put_in, see_off }

const names: List<Text> = ["ann", "bo", "cy", "di"]

type Verb =
  | hand_over
  | hand_over_late
  | replace
  | retire
  | restore
  | ask
  | withdraw
  | give_up
  | end_access
  | name_keeper
  | leave
  | come_back
  | store
  | take_out

// A verb is here as many times as it takes to keep the team busy.
const verbs: List<Verb> = [
  :hand_over, :hand_over, :hand_over, :hand_over_late, :replace, :replace, :retire, :restore,
  :restore, :restore, :ask, :ask, :withdraw, :give_up, :end_access, :name_keeper, :leave,
  :come_back, :come_back,
]

const storing_verbs: List<Verb> = [
  :store, :store, :store, :store, :store, :store, :take_out, :take_out, :hand_over, :hand_over,
  :hand_over_late, :hand_over_late, :replace, :replace, :replace, :replace, :replace, :retire,
  :retire, :restore, :restore, :restore, :restore, :give_up, :name_keeper, :leave, :come_back,
  :come_back, :come_back,
]

// Nobody leaves or takes over, so that a keeper's own holders stay theirs and stay busy.
const shuffling_verbs: List<Verb> = [
  :store, :store, :store, :store, :take_out, :take_out, :take_out, :take_out, :take_out, :take_out,
  :hand_over, :hand_over, :hand_over, :replace, :replace, :retire, :restore, :restore, :restore,
]

// People are their positions in `names`, and credentials are theirs in the list of models.
data Step { at: Int, verb: Verb, by: Int, whom: Int, version: Int, holder: Int }

// Most steps come from the credential's keeper, and name its current version.
fn draw_step(edit rng: random.Rng, models: [Model], choices: [Verb]) -> Step {
  at = rng.below(models.size)
  (model, verb) = (models[at], choices[rng.below(choices.size)])
  Step {
    at,
    verb,
    by: if rng.below(4) == 0 { rng.below(names.size) } else { model.keeper },
    whom: rng.below(names.size),
    version: if rng.below(5) == 0 { model.version - 1 } else { model.version },
    holder: if verb is :store | :take_out { rng.below(models.size) } else { at },
  }
}

// A person could have read a version by opening just these holders, which are in order.
data Route { person: Int, holders: List<Int> }

// One credential.
data Model {
  id: Text,
  keeper: Int,
  knows: List<Bool>,
  has_access: List<Bool>,
  has_asked: List<Bool>,
  could_read: List<Bool>,  // This is about the latest version, as `knows` is.
  is_settled: List<Bool>,  // It was on their list after they left, and was replaced or retired.
  askers: List<Int> = [],  // Everyone who has ever asked, in the order of their latest requests.
  holders: List<Int> = [],
  routes: Set<Route> = Set(),             // These three are about the latest version too.
  first_read: Map<Int, Moment> = Map(),   // by person, when the step began
  left_holders: Set<(Int, Int)> = Set(),  // Those that it was taken out of, each with its version.
  version: Int = 1,
  is_retired: Bool = false,
  retired_by: Int? = none,      // Who retired it last.
  move_lines: List<Text> = [],  // The departures and returns in its history, oldest first.
}

fn Model.new(id: Text, keeper: Int) -> Model {
  nobody = List.filled(names.size, false)
  Model {
    id,
    keeper,
    knows: only(keeper),
    has_access: only(keeper),
    has_asked: nobody,
    could_read: nobody,
    is_settled: nobody,
  }
}

fn only(person: Int) -> List<Bool> { List.filled_by(names.size, i => i == person) }

fn names_where(is_wanted: fn(Int) -> Bool) -> List<Text> {
  List.filled_by(names.size, i => i).filter(i => is_wanted(i)).map(i => names[i])
}

// Returns whether the step should be accepted. One that should be refused changes nothing.
fn Model.apply(edit self, edit has_left: List<Bool>, step: Step, holder_fits: Bool) -> Bool {
  Step { verb, by, whom, version, holder, .. } = step
  is_keeper = by == @keeper and not has_left[by]
  may_record = is_keeper and version == @version and not @is_retired
  is_outsider = not has_left[whom] and not @has_access[whom]
  match verb {
    :hand_over if may_record and not has_left[whom] => @give(whom)
    :hand_over_late if may_record and has_left[whom] => @knows[whom] = true
    :replace | :retire if may_record => {
      for i in 0..names.size {
        if has_left[i] and @can_open(i) { @is_settled[i] = true }
      }

      if verb is :retire {
        (@is_retired, @retired_by) = (true, by)
      } else {
        (@version, @knows, @could_read) = (version + 1, only(by), List.filled(names.size, false))
        (@routes, @first_read, @left_holders) = (Set(), Map(), Set())
      }
    }
    :restore if is_keeper => @is_retired = false
    :ask if is_outsider and not @has_asked[whom] and not @is_retired => {
      @has_asked[whom] = true
      @askers = @askers.filter(it => it != whom) + [whom]
    }
    :withdraw if is_outsider => @has_asked[whom] = false
    :give_up if whom != @keeper and not has_left[whom] => @has_access[whom] = false
    :end_access if whom != @keeper and (is_keeper or (by == whom and not has_left[by])) =>
      @has_access[whom] = false
    :name_keeper if whom != @keeper and not has_left[whom] => {
      @keeper = whom
      @give(whom)
    }
    :leave | :come_back => has_left[whom] = verb is :leave
    :store if is_keeper and not @is_retired and holder_fits => {
      if not @holders.has(holder) { @holders.push(holder) }
    }
    :take_out if is_keeper => @holders.retain(it => it != holder)
    else => return false
  }

  true
}

fn Model.give(edit self, person: Int) {
  @knows[person] = true
  @has_access[person] = true
  @has_asked[person] = false
}

fn Model.knows_current(self, person: Int) -> Bool { @knows[person] and not @is_retired }

fn Model.only_could_read(self, person: Int) -> Bool {
  @could_read[person] and not @knows[person] and not @is_retired
}

fn Model.can_open(self, person: Int) -> Bool { @knows_current(person) or @only_could_read(person) }

fn is_inside(models: [Model], inner: Int, outer: Int) -> Bool {
  inner == outer or models[inner].holders.any(holder => is_inside(models, holder, outer))
}

fn is_opened_by(models: [Model], inner: Int, outer: Int) -> Bool {
  inner == outer
    or models[inner].holders.any(
      it => not models[it].is_retired and is_opened_by(models, it, outer)
    )
}

// No chain of holders is longer than the list.
fn read_all_that_is_open(edit models: List<Model>) {
  for _ in 0..models.size {
    for at in 0..models.size {
      for person in 0..names.size {
        if models[at].holders.any(holder => models[holder].can_open(person)) {
          models[at].could_read[person] = true
        }
      }
    }
  }
}

fn note_routes(edit models: List<Model>, now: Moment) {
  for _ in 0..models.size {
    for at in 0..models.size {
      for holder in models[at].holders.filter(it => not models[it].is_retired) {
        direct = List.filled_by(names.size, person => Route { person, holders: [] })
        routes =
          direct.filter(it => models[holder].knows[it.person]) + models[holder].routes.into_list()
        for route in routes {
          models[at].routes.add(Route {
            ..route,
            holders: Set.of(route.holders + [holder]).into_list().sorted(),
          })

          _ = models[at].first_read.get_or_insert(route.person, now)
        }
      }
    }
  }
}

fn Model.status(self, has_left: [Bool]) -> Status {
  if @is_retired { return :retired }
  if names_where(i => has_left[i] and @knows[i]).size > 0 { return :exposed }
  if names_where(i => has_left[i] and @could_read[i]).size > 0 { :at_risk } else { :in_use }
}

fn Model.needs_replacing(self, has_left: [Bool]) -> Bool {
  @status(has_left) is :exposed | :at_risk
}

fn Model.at_risk_from(self, has_left: [Bool]) -> List<Text> {
  names_where(i => @status(has_left) is :at_risk and has_left[i] and @could_read[i])
}

fn Model.waits_for(self, models: [Model], has_left: [Bool]) -> List<Text> {
  if not @needs_replacing(has_left) { return [] }
  @holders.sorted().filter(it => models[it].needs_replacing(has_left)).map(it => models[it].id)
}

fn Model.note_move(edit self, person: Int, has_left: Bool) {
  deed = if has_left { "recorded the departure of" } else { "brought back" }
  if @knows_current(person) {
    @move_lines.push("Security lead {deed} {names[person]}, who knows version {@version}.")
  } else if @only_could_read(person) {
    @move_lines.push(
      "Security lead {deed} {names[person]}, who could have read version {@version}."
    )
  }
}

fn Model.needs_work(self, has_left: [Bool]) -> Bool {
  causes = names_where(i => if has_left[i] {
    @can_open(i)
  } else {
    @has_asked[i] or (@has_access[i] and not @knows[i])
  })

  not @is_retired and not causes.is_empty()
}

// All the credentials, and the team. `moves` has each person's departures and returns, oldest
// first.
data World { models: List<Model>, has_left: List<Bool>, moves: List<List<Text>> }

fn World.new(models: List<Model>) -> World {
  World {
    models,
    has_left: List.filled(names.size, false),
    moves: List.filled(names.size, List<Text>()),
  }
}

// Returns whether the step should be accepted.
fn World.apply(edit self, step: Step, began: Moment) -> Bool {
  Step { at, whom, holder, .. } = step
  (was_stored, had_left) = (@models[at].holders.has(holder), copy @has_left[whom])
  holder_fits = not @models[holder].is_retired and not is_inside(@models, holder, at)
  is_allowed = @models[at].apply(edit @has_left, step, holder_fits)
  if was_stored and not @models[at].holders.has(holder) {
    @models[at].left_holders.add((holder, @models[holder].version))
  }

  read_all_that_is_open(edit @models)
  note_routes(edit @models, began)
  if @has_left[whom] != had_left { @note_move(whom) }

  is_allowed
}

fn World.note_move(edit self, person: Int) {
  has_left = copy @has_left[person]
  deed = if has_left { "recorded their departure" } else { "brought them back" }
  @moves[person].push("Security lead {deed}.")
  for edit model in @models {
    model.note_move(person, has_left: has_left)
    if not has_left { model.is_settled[person] = false }
  }
}

// ## Taking a step on the server

fn is_accepted(lead: Actor, edit team: List<Actor>, models: [Model], step: Step) -> Bool {
  send(lead, edit team, models[step.at].id, models[step.holder].id, step) catch refusal {
    expect refusal.kind is :invalid | :forbidden | :signed_out
    return false
  }

  true
}

fn send(lead: Actor, edit team: List<Actor>, id: Str, holder_id: Str, step: Step) {
  (by, whom) = (copy team[step.by], copy team[step.whom])
  match step.verb {
    :hand_over => by.send(Server.keeper.hand_over(id, step.version, [whom.id]))
    :hand_over_late => by.send(Server.keeper.hand_over_late(id, step.version, whom.id))
    :replace => by.send(Server.keeper.record_replacement(id, step.version))
    :retire => by.send(Server.keeper.retire(id, step.version))
    :restore => by.send(Server.keeper.restore(id))
    :ask => ask(whom, id)
    :withdraw => whom.send(Server.requests.withdraw(id))
    :give_up => whom.send(Server.requests.give_up(id))
    :end_access => by.send(Server.requests.end_access(id, whom.id))
    :name_keeper => make_keeper(lead, id, whom)
    :store => put_in(by, id, holder_id)
    :take_out => pull_out(by, id, holder_id)
    :leave => see_off(lead, whom)
    :come_back => {
      lead.send(Server.departures.bring_back(whom.id))
      team[step.whom] = actor(names[step.whom])
    }
  }
}

// ## Comparing the two

fn compare_credentials(lead: Actor, team: [Actor], world: World, checks_times: Bool) {
  World { models, has_left, .. } = world
  for at, model in models {
    compare_ledger(lead, model, models, has_left)
    compare_taken_out(lead, models, at)
    compare_readers(lead, team[model.keeper], model, models, has_left)
    if checks_times { compare_first_moments(lead, model) }
  }
}

fn compare_ledger(lead: Actor, model: Model, models: [Model], has_left: [Bool]) {
  (ledger, is_in_use) = (ledger_of(lead, model.id), not model.is_retired)
  knowers = names_where(i => is_in_use and model.knows[i])
  leavers = names_where(i => is_in_use and model.knows[i] and has_left[i])
  expect ledger.knowers.map(it => it.person.name) == knowers
  expect ledger.exposed_to.map(it => it.name) == leavers
  expect (ledger.entry.status is :exposed) == (leavers.size > 0)
    and ledger.entry.version == model.version
  expect ledger.entry.status == model.status(has_left)
  expect ledger.at_risk_from.map(it => it.name) == model.at_risk_from(has_left)
  expect ledger.replace_first.map(it => it.id) == model.waits_for(models, has_left)
  expect ledger.will_need.map(it => it.name)
    == names_where(i => is_in_use and model.has_access[i] and not has_left[i] and i != model.keeper)
  expect ledger.waiting.map(it => it.name) == names_where(
    i => is_in_use and model.has_access[i] and not has_left[i] and not model.knows[i]
  )
  expect ledger.requests.map(it => it.person.name)
    == model.askers
      .filter(i => is_in_use and model.has_asked[i] and not has_left[i])
      .map(i => names[i])
}

// Who could have read it, as the lead sees that and as its keeper does.
fn compare_readers(lead: Actor, keeper: Actor, model: Model, models: [Model], has_left: [Bool]) {
  whole = ledger_of(lead, model.id).readers else panic("a page's ledger has readers")
  expect whole.people.map(it => it.person.name) == names_where(i => model.only_could_read(i))
  expect not whole.is_partial
  if has_left[model.keeper] { return }
  shown = ledger_of(keeper, model.id).readers else panic("a page's ledger has readers")
  own_routes = model.routes.into_list()
    .filter(route => route.holders.all(it => models[it].keeper == model.keeper))
  if model.is_retired or own_routes.size == model.routes.size {
    expect shown == whole
  } else {
    expect shown.is_partial and shown.people.all(it => it.since is none)
    expect shown.people.map(it => it.person.name) == names_where(
      i => model.only_could_read(i) and (has_left[i] or own_routes.any(it => it.person == i))
    )
  }
}

fn compare_first_moments(lead: Actor, model: Model) {
  for reader in ledger_of(lead, model.id).readers?.people else [] {
    began = model.first_read[names.find(reader.person.name) else panic("they're on the team")]
    expect reader.since is some(since) and began - 1s < since < began + 5s
  }
}

// What the late handover form of the credential at this position names as taken out.
fn compare_taken_out(lead: Actor, models: [Model], at: Int) {
  missed = List.filled_by(models.size, i => i).filter(i => {
    models[i].left_holders.has((at, models[at].version)) and not is_opened_by(models, i, at)
  })

  expect lead.send(Server.storage.taken_out(models[at].id)).map(it => it.id)
    == missed.map(i => models[i].id)
}

// Each person's checklist and to-do list, and the lead's.
fn compare_lists(lead: Actor, team: [Actor], world: World) {
  World { models, has_left, .. } = world
  to_do = models.filter(it => it.needs_work(has_left))
  expect lead.send(Server.ledgers.needing_work()).map(it => it.entry.id) == to_do.map(it => it.id)
  for i, person in team {
    checklist = lead.send(Server.checklists.for_person(person.id))
    expect checklist.to_replace.map(it => (it.entry.id, it.entry.version, it.entry.keeper.name))
      == models.filter(it => it.knows_current(i)).map(it => (it.id, it.version, names[it.keeper]))
    expect checklist.could_have_read.map(it => it.entry.id)
      == models.filter(it => it.only_could_read(i)).map(it => it.id)
    expect checklist.at_risk_only_from_them.map(it => it.id)
      == models.filter(it => it.at_risk_from(has_left) == [names[i]]).map(it => it.id)
    expect checklist.settled.map(it => it.entry.id)
      == models.filter(it => it.is_settled[i] and not it.can_open(i)).map(it => it.id)
    expect checklist.own_retirements.map(it => it.entry.id)
      == models.filter(it => it.is_retired and it.retired_by == i).map(it => it.id)
    expect checklist.exposed_only_by_them.map(it => it.id)
      == models
        .filter(it => names_where(j => has_left[j] and it.knows_current(j)) == [names[i]])
        .map(it => it.id)
    if has_left[i] {
      expect person.send(Server.ledgers.needing_work()) fails e and e.kind is :signed_out
    } else {
      expect person.send(Server.ledgers.needing_work()).map(it => it.entry.id)
        == to_do.filter(it => it.keeper == i).map(it => it.id)
    }
  }
}

fn compare_moves(lead: Actor, team: [Actor], world: World) {
  World { models, moves, .. } = world
  for i, person in team {
    expect lead.send(Server.departures.lines(person.id)).reversed().map(it => it.text) == moves[i]
  }

  for model in models {
    expect history_of(lead, model.id).filter(it => it.contains(", who ")) == model.move_lines
  }
}

// notices.tests has the mail for a request and for a change of keeper.
fn compare_mail(step: Step, before: World, after: World, since: Checkpoint) {
  if step.verb is :ask | :name_keeper { return }
  positions = List.filled_by(after.models.size, at => at)
  for i, name in names {
    has_news = positions.any(at => after.models[at].keeper == i and is_news(at, before, after))
    made_it = i == step.by and step.verb is not :leave | :come_back
    expect mail_count(name, since)
      == if has_news and not made_it and not after.has_left[i] { 1 } else { 0 }
  }
}

// Whether the keeper of the credential at this position should hear of the difference.
fn is_news(at: Int, before: World, after: World) -> Bool {
  (was, now) = (before.models[at], after.models[at])
  (had_left, has_left) = (before.has_left, after.has_left)
  names_where(i => has_left[i] and not had_left[i] and now.knows_current(i)).size > 0
    or (now.status(has_left) is :at_risk and was.status(had_left) is not :at_risk)
    or (now.needs_replacing(has_left)
      and now.waits_for(after.models, has_left).is_empty()
      and not was.waits_for(before.models, had_left).is_empty())
}

// ## Playing

// The store's time stands still through a step back of under a minute, unless the server restarts.
fn disturb_clock(edit rng: random.Rng) {
  jumps = [0s, -30s, -30s, -2m, -2m, -24h, 24h]
  move_clock(jumps[rng.below(jumps.size)])
  if rng.below(20) == 0 {
    kill()
    start([])
  }
}

// The credentials start out shared among `keeper_count` keepers.
fn play_at_random(
  seed: Int,
  credential_count: Int,
  keeper_count: Int,
  step_count: Int,
  choices: [Verb],
  moves_clock: Bool = false,
) {
  play(() => {
    lead = first_lead()
    var team = names.map(name => invited(name)), rng = random.new(u64(seed))
    var world = World(List.filled_by(credential_count, i => {
      keeper = i % keeper_count
      Model(listed(lead, "Key {i}", team[keeper]), keeper)
    }))

    for _ in 0..step_count {
      (before, since) = (copy world, checkpoint())
      step = draw_step(edit rng, world.models, choices)
      if moves_clock { disturb_clock(edit rng) }

      should_be_accepted = world.apply(step, began: Clock.now())
      expect is_accepted(lead, edit team, world.models, step) == should_be_accepted
      compare_credentials(lead, team, world, checks_times: not moves_clock)
      compare_lists(lead, team, world)
      wait(10s)
      compare_mail(step, before, world, since)
    }

    compare_moves(lead, team, world)
  })
}

test "the server agrees with a plain model, whatever people do" with scenarios {
  set_time_limit(5m)
  play_at_random(each(1..=6), 2, 2, 150, verbs)
}

test "the server agrees with a plain model, wherever credentials are stored" with scenarios {
  set_time_limit(5m)
  play_at_random(each(1..=10), 4, 4, 300, storing_verbs)
}

test "the server agrees with a plain model, when a keeper has holders of their own" with scenarios {
  set_time_limit(5m)
  play_at_random(each(1..=8), 5, 2, 300, shuffling_verbs)
}

// The model knows nothing of the clock, apart from the times that it expects to be shown.
test "the server agrees with a plain model, whatever its clock does" with scenarios {
  set_time_limit(5m)
  seed = each(1..=3)
  match each(0..3) {
    0 => play_at_random(seed, 2, 2, 150, verbs, moves_clock: true)
    1 => play_at_random(seed, 4, 4, 300, storing_verbs, moves_clock: true)
    else => play_at_random(seed, 5, 2, 300, shuffling_verbs, moves_clock: true)
  }
}
