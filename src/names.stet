// The board and the log know people, tools and areas only by name, so each name has to point to
// just one.
import calls
import error
import unicode
import server/store
import ./state { State, UserName }

// Unicode calls these letters or symbols, but each is drawn as a gap.
const blanks: List<Char> = ['\u{115F}', '\u{2800}', '\u{3164}', '\u{FFA0}', '\u{1D159}']

// Leaves out the characters that aren't drawn, and turns each gap into a space.
fn as_seen(name: Str) -> Text {
  var seen = ""
  for char in name.chars {
    if char.is_space() or blanks.has(char) {
      seen.push(' ')
    } else if not unicode.is_default_ignorable(char)
        and unicode.category(char) is not :control | :format {
      seen.push_char(char)
    }
  }

  seen
}

// Those in the two ranges set the direction of text, and so can make "nnA" read as "Ann".
fn is_control(char: Char) -> Bool {
  unicode.category(char) is :control | :line_separator | :paragraph_separator
    or char is '\u{202A}'..='\u{202E}' | '\u{2066}'..='\u{2069}'
}

// This is for a new name, of a person, a tool or an area. A `where` would refuse saved ones too.
pub fn check_readable(name: Str) {
  for char in name.chars {
    if is_control(char) {
      fail refusal("A name can't have a line break or any other control character.")
    }
  }

  if as_seen(name).is_blank() { fail refusal("A name needs at least one visible character.") }
}

// ## People

// Two people's names count as the same if they have the same key.
pub fn key_of(name: Str) -> Text { unicode.name_key(unicode.words(as_seen(name)).join(" ")) }

pub data NameIndexes { name: store.Index<Text> }

pub NameIndexes is store.Indexes<Text, UserName> {
  // This isn't unique, since an earlier release let people share a name.
  fn add_keys(edit self, _id: Text, name: UserName) { @name.add(key_of(name)) }
}

pub fn count_called(site: State, name: Str) -> Int {
  site.names.count_by(it => it.name, key_of(name))
}

// Someone may keep the name that they have, even if it couldn't be given today.
pub fn give(edit site: State, person_id: Str, name: UserName) {
  if site.names.get(person_id) == name { return }
  check_readable(name)
  site.names.put(person_id, name)
  if count_called(site, name) > 1 {
    fail refusal("That name is already listed. If this is someone else, add an initial.")
  }
}

// This is `calls.invalid`, in the form that a sign-up can fail with.
fn refusal(take reason: error.Sentence) -> error.Error {
  error.with_field(error.bad_request(reason), "name")
}

// Returns the first of "Admin", "Admin 2" and so on that nobody has.
pub fn for_new_admin(site: State) -> UserName {
  var name: UserName = "Admin", number = 1
  while count_called(site, name) > 0 {
    number += 1
    name = UserName.of("Admin {number}") else panic("that's short enough")
  }

  name
}

// ## Tools and areas

pub table Thing | if_blank: Literal | if_taken: Literal {
  tool          | "Name the tool."  | "There's already a tool with that name."
  area          | "Name the area."  | "There's already an area with that name."
}

// Unlike people's names, these are saved trimmed, and are compared by `unicode.name_key` alone.
pub fn is_among(name: Str, others: [Text]) -> Bool {
  wanted = unicode.name_key(name)
  others.any(other => unicode.name_key(other) == wanted)
}

// Returns the name as it should be saved. `others` are those of the rest of its kind.
pub fn free_name(thing: Thing, typed: Str, others: [Text]) -> Text {
  name = Text(unicode.trim(typed))
  if name.is_blank() { fail calls.invalid(thing.if_blank, field: "name") }
  if is_among(name, others) { fail calls.invalid(thing.if_taken, field: "name") }
  name
}
