// What the server saves, and the rules that every change has to follow. The tables are private to
// this module, so the exports can only reach a row through one of its parts.
part access
part alerts
part catalog
part exposure
part facts
part history_reads
part history_rules
part inviting
part keeping
part leaving
part naming
part needs
part risk
part rules
part storing
part ways_in

import calls
import unicode
import server/backend { Staff, User }
import server/members
import server/saved_state { Tx }
import server/store
import ./notices { Topic }
import ./roles { Role }
import ./rows {
  Absence, Credential, CredentialIndexes, Deed, Event, EventIndexes, Impact, Invitee, Name, Need,
  Note, Person, PersonIndexes, Place, Placement, PlacementIndexes, Position, Reading,
  ReadingIndexes, Receipt, ReceiptIndexes, ReceiptKey, Request,
}

pub type State {
  credentials: store.Table<Text, Credential, store.InMemory, CredentialIndexes> = store.Table(),
  receipts: store.Table<ReceiptKey, Receipt, store.InMemory, ReceiptIndexes> = store.Table(),
  needs: store.Table<(Text, Text), Need> = store.Table(),  // by credential id and person id
  // by credential id, in order
  history: store.Table<(Text, Int), Event, store.InMemory, EventIndexes> = store.Table(),
  // by account id
  people: store.Table<Text, Person, store.InMemory, PersonIndexes> = store.Table(),
  absences: store.Table<(Text, Int), Absence> = store.Table(),  // by account id, in order
  placements: store.Table<Place, Placement, store.InMemory, PlacementIndexes> = store.Table(),
  readings: store.Table<ReceiptKey, Reading, store.InMemory, ReadingIndexes> = store.Table(),
  invitees: store.Table<Text, Invitee> = store.Table(),  // by account id
}

pub State is store.Tables

pub const database = saved_state.Database<State>.new()

// People sign in with an email address that they've shown is theirs. Their session is in a cookie.
pub const store_options: saved_state.Options = saved_state.Options {
  members: members.Options {
    token_transport: :cookie,
    names: :confirmed_emails,
    top_role: Role.lead.rank(),  // Leads leave too, so each can shut another out.
  },
}

pub State is saved_state.Stored {
  keeps_members = true
  keeps_jobs = true
  staff_role = Role.lead.rank()

  // These run after every change, and are proved for every mutation. rules.stet spells them out.
  fn rules(before: State, after: State, edit tx: Tx) {
    kept_leads = tx.keeps_rule(
      "only a lead changes the team or the catalog",
      only_leads_organize(before, after, tx),
    )
    proved require kept_leads

    kept_record = tx.keeps_rule("nobody can be untold", nothing_is_forgotten(before, after))
    proved require kept_record

    kept_handovers =
      tx.keeps_rule("only its keeper records a handover", only_keepers_hand_over(before, after, tx))
    proved require kept_handovers

    kept_current = tx.keeps_rule(
      "only the current version is handed over",
      only_current_versions_are_handed_over(before, after),
    )
    proved require kept_current

    kept_versions = tx.keeps_rule(
      "only its keeper moves a credential on, one version at a time",
      only_keepers_replace(before, after, tx),
    )
    proved require kept_versions

    kept_access =
      tx.keeps_rule("only its keeper decides who has access", only_keepers_grant(before, after, tx))
    proved require kept_access

    kept_changes_logged = tx.keeps_rule(
      "a change of keeper, a replacement or a retirement adds its line of history",
      credential_changes_are_logged(before, after),
    )
    proved require kept_changes_logged

    kept_receipts_logged =
      tx.keeps_rule("a handover adds its line of history", receipts_are_logged(before, after, tx))
    proved require kept_receipts_logged

    kept_signed = tx.keeps_rule(
      "a line of history says who did it, when, and to which version",
      lines_are_signed(before, after, tx),
    )
    proved require kept_signed

    kept_moves = tx.keeps_rule(
      "a departure or a return stays on record, with who made it and when",
      departures_stay_on_record(before, after, tx),
    )
    proved require kept_moves

    kept_absences =
      tx.keeps_rule("only a return adds an absence", absences_really_ended(before, after))
    proved require kept_absences

    kept_storing = tx.keeps_rule(
      "only its keeper stores a credential or takes it out",
      only_keepers_store(before, after, tx),
    )
    proved require kept_storing

    kept_storing_logged = tx.keeps_rule(
      "storing or taking out adds a line to both histories",
      placements_are_logged(before, after),
    )
    proved require kept_storing_logged

    kept_loopless = tx.keeps_rule("nothing is stored inside itself", makes_no_loop(before, after))
    proved require kept_loopless

    kept_readings = tx.keeps_rule(
      "a version is only read through a holder that's open",
      readings_have_a_holder(before, after),
    )
    proved require kept_readings

    kept_order = tx.keeps_rule(
      "a row's serial puts it after those of earlier changes",
      rows_are_in_order(before, after),
    )
    proved require kept_order

    // To test this would take a walk of every holder, so it's only proved. It starts out true,
    // since nothing is stored in a new State, or in one that was saved before there were holders.
    if not tx.skips_proof {
      proved require if before.misses_no_reading() { after.misses_no_reading() }
    }

    // A leaver has no session to make a change with. The prover can't know that, so this rule and
    // the next are only checked as the server runs.
    tx.guard_rule("someone who has left changes nothing", not before.has_left(tx.user_id))

    // Choosing a password is a change too, so this stops a code that was being made at the time.
    tx.guard_rule(
      "a link that has ended lets nobody in",
      before.invitees.get(tx.user_id)?.has_ended_link != true,
      message: "This link has been used or has expired.",
    )
  }

  // A release also tests these on the rows that it starts with.
  fn invariants(before: State, after: State, edit checks: saved_state.Checks) {
    kept_keepers = checks.keeps_rule("a keeper knows what they keep", keepers_know(before, after))
    proved require kept_keepers

    kept_receipts = checks.keeps_rule(
      "a receipt is for a real person and version",
      receipts_are_real(before, after),
    )
    proved require kept_receipts

    kept_access =
      checks.keeps_rule("a keeper has access to what they keep", keepers_have_access(before, after))
    proved require kept_access

    // Every State is valid. The first two lines are steps toward that, about the rows that are new.
    proved require if before.is_valid() and checks.have_passed() {
      every key: ReceiptKey { before.has_receipt(key) or after.is_valid_receipt(key) }
    }

    proved require if before.is_valid() and checks.have_passed() {
      every id: Text {
        before.credentials.row(id) is not none or after.is_valid_credential(id)
      }
    }

    proved require if before.is_valid() and checks.have_passed() { after.is_valid() }
  }
}

fn State.find_person(self, id: Str) -> Person {
  @people.get(id) else fail calls.not_found("There's no such person.")
}

fn State.find_credential(self, id: Str) -> Credential {
  @credentials.get(id) else fail calls.not_found("There's no such credential.")
}

// No line of history is ever removed, so this never goes back.
fn State.next_serial(self) -> Int { @history.size() + 1 }

fn State.log(edit self, tx: Tx, id: Str, deed: Deed) {
  // A line is never removed, so none may be longer than the team is large.
  proved require if deed is :handed_over(told_ids) { told_ids.all_distinct(it => it) }

  version = @find_credential(id).version
  event = Event { at: tx.now, by_id: tx.user_id, version, deed, serial: @next_serial() }
  @history.insert((id, @history.count_under(id)), event)
}
