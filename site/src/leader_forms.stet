// The dialogs in which a coordinator records what a leader may supervise.
import editing { Draft }
import text_search
import widgets/combobox
import widgets/dialog
import ../../src/leaders { Leader, Training }
import ../../src/people { Person }
import ../../src/tools { Tool }
import ./layout { Field }
import ./person_picker { PersonPicker }

pub view NewLeaderDialog(candidates: List<Person>, all_tools: List<Tool>, on.close) {
  var draft = Draft<Training>.blank()

  <dialog.Dialog aria-label="New leader" on.close={on.close()}>
    <form
      edits={edit @draft}
      key={1}
      on.submit={
        await Server.leaders.add(form)
        on.close()
      }
    >
      <h2>"New leader"</h2>
      <PersonPicker label="Person" candidates={candidates}/>
      <TrainingFields training={edit @draft} all_tools={all_tools}/>
      <footer>
        <button type="button" on.click={on.close()}>"Cancel"</button>
        <button class="primary">"Save"</button>
      </footer>
    </form>
  </dialog.Dialog>
}

pub view LeaderEditor(leader: Leader, all_tools: List<Tool>, on.close) {
  var draft = Draft.of(leader.training)

  <dialog.Dialog aria-label="Edit a leader" on.close={on.close()}>
    <form
      edits={edit @draft}
      key={leader.id}
      on.submit={
        await Server.leaders.update(leader.id, form)
        on.close()
      }
    >
      <h2>{leader.name}</h2>
      if leader.is_checked_in {
        <p class="alert warning">
          "They're checked in, so taking away a tool or lowering their limit may stop someone's work at once."
        </p>
      }
      <TrainingFields training={edit @draft} all_tools={all_tools}/>
      <footer>
        <button type="button" on.click={on.close()}>"Cancel"</button>
        <button class="primary">"Save"</button>
      </footer>
    </form>
  </dialog.Dialog>
}

view TrainingFields(edit training: Draft<Training>, all_tools: List<Tool>) {
  var typed = ""
  live options = all_tools.map(tool => combobox.Option { value: tool.id, label: tool.details.name })
  live chosen_ids = @training.tool_ids.value() else []

  <div class="field">
    "Tools they can supervise"
    <combobox.MultiSelect
      aria-label="Tools they can supervise"
      chosen={@options.filter(option => @chosen_ids.has(option.value))}
      options={@options.filter(option => text_search.contains(option.label, @typed))}
      on.search={@typed = value}
      on.change={@training.tool_ids.set(value.map(option => copy option.value))}
    />
  </div>
  <Field label="People they can watch at once" type="number" value={edit @training.limit} required/>
}
