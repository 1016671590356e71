// What the page calls things.
import ../../share/prose
import ../../src/colleagues { Colleague }
import ../../src/credentials { Entry }
import ../../src/ledgers { Ledger }
import ../../src/roles { Role }
import ../../src/rows { Impact }

pub table role(of: Role) -> Str {
  :engineer => "Engineer"
  :lead     => "Security lead"
}

pub table impact(of: Impact) -> Str {
  :critical => "Critical"
  :high     => "High"
  :normal   => "Normal"
}

pub fn standing(entry: Entry) -> Text {
  keeper = if entry.keeper.left_at is none { entry.keeper.name[..] } else { "its next keeper" }
  match entry.standing {
    :keeper => "You keep this, and it's at version {entry.version}."
    :up_to_date => "You have version {entry.version}, which is the current one."
    :out_of_date =>
      "Yours has been replaced, and {keeper} has yet to give you version {entry.version}."
    :requested => "You've requested this from {keeper}."
    :declined if entry.refusal.is_blank() => "Your request was declined."
    :declined => "Your request was declined: “{entry.refusal}”"
    :access_ended => "Your access has ended, but you count as knowing this until it's replaced."
    :no_access => "You don't have access to this."
  }
}

pub fn left_mark(person: Colleague) -> Text? {
  if person.left_at is none { none } else { "(left)" }
}

pub fn names(people: [Colleague]) -> Text {
  if people.is_empty() { "nobody" } else { prose.series(people.map(person => person.name)) }
}

pub fn replace_first(ledger: Ledger) -> Text? {
  if ledger.replace_first.is_empty() { return none }
  "Replace {prose.series(ledger.replace_first.map(holder => holder.name))} first"
}
