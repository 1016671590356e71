// Who may see and do what. Every test of who the caller is belongs in this file.
part of state

// A caller who is on the team. Only this module can make one, so an export can't skip the check, or
// ask as someone else.
pub check Viewer { pub readonly id: Text, pub readonly is_lead: Bool }

pub fn State.viewer(self, user: User) -> Viewer {
  if not @people.has(user.id) { fail calls.forbidden("You aren't on this team.") }
  Viewer { id: user.id, is_lead: user.role >= Role.lead.rank() }
}

pub fn State.person(self, _viewer: Viewer, id: Str) -> Person { @find_person(id) }

// Everyone sees the catalog, since that's what they request from.
pub fn State.credential_ids(self, _viewer: Viewer) -> List<Text> { @credentials.all().keys() }

pub fn State.credential(self, _viewer: Viewer, id: Str) -> Credential { @find_credential(id) }

// This is all that a visitor may know.
pub fn State.is_set_up(self) -> Bool { @people.size() > 0 }
