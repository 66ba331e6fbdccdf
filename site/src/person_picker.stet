// A form's field for choosing someone by typing their name. It's sent as `person_id`.
import text_search
import widgets/combobox
import ../../src/people { Person }

pub view PersonPicker(label: Str, candidates: List<Person>) {
  var typed = ""
  live options = candidates
    .filter(person => not person.is_disabled)
    .map(person => combobox.Option { value: person.id, label: distinct_name(person, candidates) })
    .filter(option => text_search.contains(option.label, @typed))

  <div>
    <label>
      {label}
      <combobox.SearchableSelect
        name="person_id"
        options={@options}
        no_options="There's nobody to choose by that name."
        placeholder="Type a name"
        required
        on.search={@typed = value}
      />
    </label>
  </div>
}

fn distinct_name(person: Person, everyone: [Person]) -> Text {
  is_shared = everyone.count(other => other.name == person.name) > 1
  if is_shared { "{person.name} ({person.email else "walk-in"})" } else { person.name }
}
