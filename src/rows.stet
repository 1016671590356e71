// The rows that the server saves. state.stet has their tables.
import unicode
import server/store

// A form shows the message that follows each `where`.
pub type Name = Text
  where not it.is_blank() and it.char_count() <= 80, "Enter a name of up to 80 characters."

pub data Person { name: Name }

pub data PersonIndexes { name: store.Index<Text> }

// Keepers pick people by name, so two with the same one could be given each other's handovers.
pub PersonIndexes is store.Indexes<Text, Person> {
  fn add_keys(edit self, _id: Text, person: Person) {
    @name.add_unique(unicode.name_key(person.name))
  }
}
