// The board and the log know people only by name, so each name has to point to one person.
import error
import unicode
import server/store
import ./state { State, UserName }

// Two people's names count as the same if they have the same key.
pub fn key_of(name: Str) -> Text { unicode.name_key(unicode.words(name).join(" ")) }

pub data NameIndexes { name: store.Index<Text> }

pub NameIndexes is store.Indexes<Text, UserName> {
  // This isn't unique, since an earlier release let people share a name.
  fn add_keys(edit self, _id: Text, name: UserName) { @name.add(key_of(name)) }
}

pub fn count_called(site: State, name: Str) -> Int {
  site.names.count_by(it => it.name, key_of(name))
}

// Someone may keep the name that they have, even if it couldn't be given today.
pub fn give(edit site: State, person_id: Str, name: UserName) {
  if site.names.get(person_id) == name { return }
  site.names.put(person_id, name)
  if count_called(site, name) > 1 {
    fail refusal("That name is already listed. If this is someone else, add an initial.")
  }
}

// This is `calls.invalid`, in the form that a sign-up can fail with.
fn refusal(take reason: error.Sentence) -> error.Error {
  error.with_field(error.bad_request(reason), "name")
}

// Returns the first of "Admin", "Admin 2" and so on that nobody has.
pub fn for_new_admin(site: State) -> UserName {
  var name: UserName = "Admin", number = 1
  while count_called(site, name) > 0 {
    number += 1
    name = UserName.of("Admin {number}") else panic("that's short enough")
  }

  name
}
