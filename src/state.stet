// What the server saves, and the rules that every change has to follow. The tables are private to
// this module, so the exports can only reach a row through one of its parts.
part access
part roster

import calls
import unicode
import server/backend { User }
import server/members
import server/saved_state { Tx }
import server/store
import ./roles { Role }
import ./rows { Name, Person, PersonIndexes }

pub type State {
  // by account id
  people: store.Table<Text, Person, store.InMemory, PersonIndexes> = store.Table(),
}

pub State is store.Tables

pub const database = saved_state.Database<State>.new()

// People sign in with an email address that they've shown is theirs. Their session is in a cookie.
pub const store_options: saved_state.Options = saved_state.Options {
  members: members.Options {
    token_transport: :cookie,
    names: :confirmed_emails,
    top_role: Role.lead.rank(),  // Leads leave too, so each can shut another out.
  },
}

pub State is saved_state.Stored {
  keeps_members = true
  keeps_jobs = true
  staff_role = Role.lead.rank()

  // This runs after every change, whatever made it. If a rule is broken, nothing is saved.
  fn rules(before: State, after: State, edit tx: Tx) {
    State { people } = after
    is_lead = tx.role >= Role.lead.rank()

    kept_roster = tx.keeps_rule(
      "only a lead can change who is on the team",
      people.all_changes(before.people, (_, _, _) => is_lead),
    )
    proved require kept_roster
  }
}
