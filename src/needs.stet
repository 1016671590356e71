// Who wants each credential, and who has access to it. None of this touches a receipt, since
// giving up access doesn't make anyone forget.
part of state

fn State.has_access(self, id: Str, person_id: Str) -> Bool {
  @needs.get((id, person_id)) is some(:granted)
}

// Everyone who has requested it, been declined or has access.
fn State.who_has_need(self, id: Text) -> List<Text> {
  claim every person_id: Text {
    result.has(person_id) == (@need((id, person_id)) is not none)
  }

  @needs.all().under(id).keys().map(key => key.1)
}

// The colleagues whom the keeper has to tell after a replacement.
fn State.who_will_need(self, id: Text) -> List<Text> {
  claim every person_id: Text { result.has(person_id) == @needs_next_version(person_id, id) }

  credential = @credentials.get(id) else return []
  if credential.is_retired { return [] }
  @who_has_need(id).filter(person_id => {
    @has_access(id, person_id) and person_id != credential.keeper_id and not @has_left(person_id)
  })
}

// Oldest first, with the id of the person who made each.
fn State.open_requests(self, id: Text) -> List<(Text, Request)> {
  claim if succeeds {
    every person_id: Text {
      result.any(it => it.0 == person_id) == @has_open_request(person_id, id)
    }
  }

  if @find_credential(id).is_retired { return [] }
  open = @who_has_need(id).filter_map(person_id => {
    some(:requested(request)) = @needs.get((id, person_id)) else return none
    if @has_left(person_id) { none } else { some((person_id, request)) }
  })

  open.sorted_by(((_, request)) => (request.line_number, request.at))
}

// This is for one person and one credential. Each request sends a mail, and stays in the history.
const max_daily_requests = 5

fn State.requests_since(self, id: Str, person_id: Str, since: Moment) -> Int {
  var count = 0
  for row in @history.all().under(id).reversed() {
    event = row.value()
    if event.at < since { break }
    if event.by_id == person_id and event.deed is :requested(_) { count += 1 }
  }

  count
}

pub fn State.request(edit self, tx: Tx, id: Str, reason: Note) {
  credential = @find_credential(id)
  check_in_use(credential)
  match @needs.get((id, tx.user_id)) {
    some(:granted) => fail calls.invalid("You already have access to {credential.name}.")
    some(:requested(_)) => fail calls.invalid("You've already requested {credential.name}.")
    some(:declined(_)) | none => {}
  }

  if @requests_since(id, tx.user_id, tx.now - 24h) >= max_daily_requests {
    fail calls.invalid(
      "You've requested {credential.name} {max_daily_requests} times in a day. Ask its keeper, or try tomorrow."
    )
  }

  request = Request { reason, at: tx.now, line_number: @history.count_under(id) }
  @needs.put((id, tx.user_id), :requested(request))
  @log(tx, id, :requested(reason))
}

// Withdraws a request, or clears away one that was declined.
pub fn State.drop_request(edit self, tx: Tx, id: Str) {
  need = @needs.get((id, tx.user_id)) else return
  if need is :granted {
    fail calls.invalid("It has already been handed over to you. You can give up access instead.")
  }

  @needs.remove((id, tx.user_id))
  if need is :requested(_) { @log(tx, id, :request_withdrawn) }
}

pub fn State.decline(edit self, tx: Tx, id: Str, person_id: Str, seen: Request, note: Note) {
  _ = @kept_credential(tx, id)
  if @needs.get((id, person_id)) != Need.requested(seen) {
    fail calls.invalid("That request has been withdrawn or answered since you saw it.")
  }

  @needs.put((id, person_id), :declined(note))
  @log(tx, id, :declined(person_id, note))
}

pub fn State.end_access(edit self, tx: Tx, id: Str, person_id: Str) {
  if @credential_to_end_access_to(tx, id, person_id).keeper_id == person_id {
    fail calls.invalid("A keeper can't give up access. Ask a lead to name another keeper first.")
  }

  if not @has_access(id, person_id) { return }
  @needs.remove((id, person_id))
  @log(tx, id, :access_ended(person_id))
}
