// The changes that leads make to credentials.
part of state

pub fn State.list_credential(edit self, edit tx: Tx, credential: Credential) -> Text {
  id = tx.new_id()
  @check_name_is_free(:credential, id, credential.name)
  @credentials.insert(id, credential)
  @entrust_keeper(tx, id)
  @log(tx, id, :listed(credential.keeper_id))
  id
}

pub fn State.describe_credential(
  edit self,
  tx: Tx,
  id: Str,
  name: Name,
  purpose: Note,
  impact: Impact,
) {
  credential = @find_credential(id)
  @check_name_is_free(:credential, id, name)
  edited = Credential { ..credential, name, purpose, impact }
  if edited == credential { return }
  @credentials.put(id, edited)
  @log(tx, id, :edited)
}

pub fn State.name_keeper(edit self, tx: Tx, id: Str, keeper_id: Str) {
  credential = @find_credential(id)
  if keeper_id == credential.keeper_id {
    fail calls.invalid("They already keep {credential.name}.")
  }

  @credentials.put(id, Credential { ..credential, keeper_id })
  @entrust_keeper(tx, id)
  @log(tx, id, :keeper_named(keeper_id))
}

// A keeper counts as knowing the current version, so this follows any change to either.
fn State.entrust_keeper(edit self, tx: Tx, id: Str) {
  credential = @find_credential(id)
  keeper = @find_person(credential.keeper_id)
  if keeper.left_at is not none {
    fail calls.invalid("{keeper.name} has left, so choose another keeper.")
  }

  @add_receipt(tx, (id, credential.version, credential.keeper_id))
  @needs.put((id, credential.keeper_id), :granted)
  @note_readings(tx, id)
}

// Someone who is told a version twice keeps the date when they first knew it.
fn State.add_receipt(edit self, tx: Tx, key: ReceiptKey) {
  if not @receipts.has(key) {
    @receipts.insert(key, Receipt { at: tx.now, serial: @next_serial() })
  }
}
