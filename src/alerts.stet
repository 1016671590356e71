// Which keepers are mailed when a change affects what they have to replace. This looks at every
// keeper's credentials with no Oversight, so it returns nothing that could go into a reply.
part of state

// What a change is made to: one credential, or one person who is leaving or returning.
pub type Changed = credential(id: Text) | person(id: Text)

// Makes a change, and then queues one mail for each keeper who has news of it. Any change that can
// affect what a leaver can open has to go through this.
pub fn State.with_alerts<E>(
  edit self,
  edit tx: Tx,
  changed: Changed,
  change: fn(edit State, edit Tx) fails E,
) {
  earlier = copy self
  change(edit self, edit tx)
  for keeper_id, topic in @alerts_since(earlier, changed) {
    notices.queue(edit tx, keeper_id, topic)
  }
}

// By keeper. One who has news of both kinds is told that there's more to replace.
fn State.alerts_since(self, earlier: State, changed: Changed) -> Map<Text, Topic> {
  affected_ids = match changed {
    :credential(id) => @within(id).into_list()
    :person(_) => @credentials.all().keys()
  }

  var topics = Map<Text, Topic>()
  for id in affected_ids {
    topic = @news_of(id, earlier, changed) else continue
    keeper_id = @credentials.get(id)?.keeper_id else panic("only a listed credential has news")
    if topics.get(keeper_id) is not some(:has_to_be_replaced) { topics[keeper_id] = topic }
  }

  topics
}

fn State.news_of(self, id: Text, earlier: State, changed: Changed) -> Topic? {
  // Someone has just left knowing it. Only its own keeper can expose it in any other way.
  if changed is :person(person_id)
      and @has_left(person_id)
      and @known_since(id, person_id) is not none {
    return :has_to_be_replaced
  }

  if not @leavers_who_put_at_risk(id).is_empty()
      and earlier.leavers_who_put_at_risk(id).is_empty() {
    return :has_to_be_replaced
  }

  was_waiting = not earlier.holders_to_wait_for(id).is_empty()
  if was_waiting and @needs_replacing(id) and @holders_to_wait_for(id).is_empty() {
    return :ready_to_replace
  }

  none
}
