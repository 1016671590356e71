// What leads do to other people's accounts. Nobody can change their own role, so a lead is always
// left.
//
// Nothing here sets a password or an address, since whoever could do that could sign in as a
// keeper. People choose their own passwords, by a link that's mailed to them.
import calls { Edit }
import fields
import server/backend { After, Staff, Tx, User }
import server/members
import ./invitations { Invitation }
import ./ledgers
import ./roles { Role }
import ./rows { Name }
import ./secrets
import ./state { database, Oversight, State, Viewer }

// If the role went to whoever came first, a stranger could take over a new server. If no lead can
// sign in, a new ADMIN_EMAIL adds another.
pub fn add_first_lead() {
  members.add_admin_from_env_with(
    "ADMIN_EMAIL",
    "ADMIN_PASSWORD",
    database,
    Role.lead.rank(),
    (draft, lead) => { draft.state.add_unnamed_lead(draft.tx, lead.id) },
  )
}

pub type Presence = on_the_team | invited | left

table presence(has_left: Bool, is_invited: Bool) -> Presence {
  true  | _     => :left
  false | true  => :invited
  false | false => :on_the_team
}

pub data Account {
  key id: Text,
  name: Name,
  email: Text,
  role: Role,
  presence: Presence,
  is_me: Bool,

  // How many credentials they know the current version of. A leaver's is shown as how many to
  // replace, so it includes those that they could have read.
  known_count: Int,
}

pub Account is fields.Fields

fn account_of(db: State, viewer: Viewer, member: members.Member, overseen: [Oversight]) -> Account {
  person = viewer.find_person(db, member.id)
  has_left = person.left_at is not none
  Account {
    id: member.id,
    name: person.name,
    email: member.name,
    role: roles.with_rank(member.role),
    presence: presence(has_left: has_left, is_invited: member.invited),
    is_me: member.id == viewer.id,
    known_count: overseen.count(it => {
      it.known_since(db, member.id) is not none
        or (has_left and it.has_reading_of_current(db, viewer, member.id))
    }),
  }
}

export query list(lead: Staff) -> List<Account> {
  db = database.state()
  viewer = db.lead_viewer(lead)
  overseen = ledgers.all_overseen(db, viewer)

  // The accounts are read after `db`, so they can include someone who has been invited since.
  person_ids = Set.of(viewer.person_ids(db))
  accounts = database.members().list().items.filter(member => person_ids.has(member.id))
  accounts.map(member => account_of(db, viewer, member, overseen))
}

export query one(lead: Staff, id: Text) -> Account {
  db = database.state()
  viewer = db.lead_viewer(lead)
  member = database.members().get(id) else fail calls.not_found("There's no such person.")
  account_of(db, viewer, member, ledgers.all_overseen(db, viewer))
}

export mutation rename(lead: Staff, edit db: State, id: Text, name: Edit<Name>) -> Name {
  // This saves their whole row, so it mustn't undo a departure.
  claim db.is_leaver(id) == (old db).is_leaver(id)
  claim every other_id: Text {
    other_id == id or identical(db.person_row(other_id), (old db).person_row(other_id))
  }

  new_name = name.over(db.viewer(User.of_staff(lead)).find_person(db, id).name)
  secrets.refuse_in(new_name, "name")
  db.rename_person(id, new_name)
  new_name
}

export mutation set_role(lead: Staff, edit _db: State, edit tx: Tx, id: Text, role: Role) {
  members.set_role(edit tx, id, role.rank(), members.as_staff(lead), database)
}

// ## Invitations
// invitations.stet does the work. These are exported here, since a call's address has its file's
// name.

// Checking the mail settings needs a port, which a transaction can't use. So this returns `After`,
// and Invitation's `save` is the transaction.
export mutation invite(_: Staff, name: Name, email: Text, role: Role) -> After<Invitation, ()> {
  After(invitations.prepare(name, email, role))
}

export mutation invite_again(lead: Staff, edit db: State, edit tx: Tx, id: Text) {
  // This link will end when the caller leaves, or any earlier inviter does. No other is revived.
  claim if succeeds { db.has_invited(tx.user_id, id) and not db.has_ended_link(id) }

  claim every inviter_id: Text {
    if (old db).has_invited(inviter_id, id) { db.has_invited(inviter_id, id) }
  }

  claim every other_id: Text {
    other_id == id or db.has_ended_link(other_id) == (old db).has_ended_link(other_id)
  }

  invitations.invite_again(lead, edit db, edit tx, id)
}

export mutation withdraw(lead: Staff, edit db: State, edit tx: Tx, id: Text) {
  invitations.withdraw(lead, edit db, edit tx, id)
}
