// The board and the log know people only by name, so each name has to point to one person.
import unicode
import server/store
import ./state { State, UserName }

// Two people's names count as the same if they have the same key.
pub fn key_of(name: Str) -> Text { unicode.name_key(unicode.words(name).join(" ")) }

pub data NameIndexes { name: store.Index<Text> }

pub NameIndexes is store.Indexes<Text, UserName> {
  // This isn't unique, since an earlier release let people share a name.
  fn add_keys(edit self, _id: Text, name: UserName) { @name.add(key_of(name)) }
}

pub fn count_called(site: State, name: Str) -> Int {
  site.names.count_by(it => it.name, key_of(name))
}
