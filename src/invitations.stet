// A lead can invite an address of their own, so an invitation mustn't outlast whoever made it.
import server/backend { Staff, Tx, User }
import server/jobs { Queue }
import server/members
import ./state { database, State }

// Ends the link of everyone whom this leaver invited and who hasn't accepted, and the leaver's own.
pub fn end_links(lead: Staff, edit db: State, edit tx: Tx, leaver_id: Text) {
  invitee_ids = db.invitee_ids(lead, leaver_id) + [leaver_id]
  waiting_ids = invitee_ids.filter(id => tx.members.get(id)?.invited == true)
  for id in waiting_ids {
    db.end_link(id)

    // The first ends their code. A mail that's still queued would make another as it's sent.
    members.end_sessions(edit tx, id, members.as_staff(lead), database)
    members.ResetMails {}.remove_for(edit tx, id)
  }
}
