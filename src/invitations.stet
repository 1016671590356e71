// An invitation, from when it's made until it's withdrawn or a departure ends its link. A lead can
// invite an address of their own, so an invitation mustn't outlast whoever made it.
import calls
import server/backend { Staff, Tx }
import server/jobs { Queue }
import server/members
import server/password_reset
import ./account_mail
import ./colleagues
import ./roles { Role }
import ./rows { Name }
import ./secrets
import ./state { database, State }

pub type Invitation { name: Name, email: Text, role: Role }

pub fn prepare(name: Name, email: Text, role: Role) -> Invitation {
  secrets.refuse_in(name, "name")
  account_mail.check_can_send()
  Invitation { name, email, role }
}

pub Invitation is backend.Change {
  // Adds a person, and mails them a link.
  fn save(self, lead: Staff, edit db: State, edit tx: Tx) {
    // Everyone who was already on the record stays just as they were.
    claim every id: Text {
      (old db).person_row(id) is none or identical(db.person_row(id), (old db).person_row(id))
    }

    // Whoever is added is on record as invited by the caller.
    claim if succeeds {
      every id: Text {
        if (old db).person_row(id) is none and db.person_row(id) is not none {
          db.has_invited(tx.user_id, id)
        }
      }
    }

    member = password_reset.invite(edit tx, @email, members.as_staff(lead), database)
    members.set_role(edit tx, member.id, @role.rank(), members.as_staff(lead), database)
    db.add_invitee(member.id, @name)
    db.note_new_link(tx, member.id)
  }
}

// Mails a new link to someone who hasn't accepted, and ends their old one.
pub fn invite_again(lead: Staff, edit db: State, edit tx: Tx, id: Text) {
  member = tx.members.get(id) else fail calls.not_found("That invitation has been withdrawn.")
  if not member.invited {
    fail calls.invalid("They've already accepted their invitation.")
  }

  _ = password_reset.invite(edit tx, member.name, members.as_staff(lead), database)
  db.note_new_link(tx, id)
}

// Removes someone who hasn't accepted, which ends their link and frees their address.
pub fn withdraw(lead: Staff, edit db: State, edit tx: Tx, id: Text) {
  members.withdraw_invitation(edit tx, id, members.as_staff(lead), database)
  db.remove_invitee(id)
}

// Ends the link of everyone whom this leaver invited and who hasn't accepted, and the leaver's own.
pub fn end_links(lead: Staff, edit db: State, edit tx: Tx, leaver_id: Text) {
  claim if succeeds {
    has_ended_waiting_links(old db, db, (old tx).members, leaver_id)
  }

  spec earlier = db
  invitee_ids = db.lead_viewer(lead).invitee_ids(db, leaver_id) + [leaver_id]
  waiting_ids = invitee_ids.filter(id => tx.members.get(id)?.invited == true)
  for done, id in waiting_ids {
    invariant every other_id: Text {
      db.has_ended_link(other_id)
        == (earlier.has_ended_link(other_id) or waiting_ids[..done].has(other_id))
    }

    db.end_link(id)

    // Signing them out ends their code, but a mail that's still queued would make another.
    members.end_sessions(edit tx, id, members.as_staff(lead), database)
    members.ResetMails {}.remove_for(edit tx, id)
  }
}

// Just those links have ended since `before`, and none works again.
pub spec fn has_ended_waiting_links(
  before: State,
  after: State,
  accounts: members.Members,
  leaver_id: Text,
) -> Bool {
  every id: Text {
    after.has_ended_link(id)
      == (before.has_ended_link(id)
        or ((id == leaver_id or before.has_invited(leaver_id, id))
          and accounts.get(id)?.invited == true))
  }
}

pub type LinkStatus = accepted | waiting | ended

table link_status(has_accepted: Bool, has_ended_link: Bool) -> LinkStatus {
  true  | _     => :accepted
  false | false => :waiting
  false | true  => :ended
}

pub data InvitedPerson { key id: Text, name: Text, email: Text, role: Role, link: LinkStatus }

// Those whom this person invited and who haven't left, by name.
export query made_by(lead: Staff, id: Text) -> List<InvitedPerson> {
  db = database.state()
  viewer = db.lead_viewer(lead)
  invitees = colleagues.by_name(db, viewer, viewer.invitee_ids(db, id))
  invitees.filter(it => it.left_at is none).filter_map(person => {
    // The account is read after `db`, so its invitation may have been withdrawn since.
    member = try database.members().get(person.id)
    InvitedPerson {
      id: person.id,
      name: person.name,
      email: member.name,
      role: roles.with_rank(member.role),
      link: link_status(not member.invited, viewer.has_ended_link(db, person.id)),
    }
  })
}
