import editing { Draft }
import text_search
import widgets/combobox
import ../../src/people

// Lets an organizer pick an account, by typing part of its name or its address.
pub view PersonField(label: Str, hint: Str, edit id: Draft<Text?>, is_for_members: Bool = false) {
  var typed = ""
  live everyone = Server.people.list()
  live options = (@everyone else [])
    .filter(
      person => (not person.is_disabled and (person.role == :member or not is_for_members))
        or @id.value() == person.id
    )
    .map(person => combobox.Option { value: person.id, label: "{person.name} ({person.email})" })

  <div>
    <label>
      {label}
      <combobox.SelectField
        aria-label={label}
        value={edit @id}
        options={@options.filter(option => text_search.contains(option.label, @typed))}
        saved={@options.first_where(option => @id.value() == option.value)}
        no_options="Nobody matches. Invite them from People."
        on.search={@typed = value}
      />
      <small>{hint}</small>
    </label>
  </div>
}
