// The coordinators' list of the site's areas.
import calls
import editing { Draft }
import icons { Icon }
import widgets/dialog
import ../../src/areas { Area }
import ../../src/sight { Sightline }
import ./layout { Field, Shell }

view AreasScreen() at "/areas" in Shell {
  live all_areas = await Server.areas.list()
  live sightlines = await Server.sight.list()

  <title>"Areas"</title>
  <hgroup>
    <h1>"Areas"</h1>
    <p>
      "A leader watches passes in the area where they stand, and in those in sight of it. "
      "Sight goes both ways, and a change to it may stop someone's work at once."
    </p>
  </hgroup>
  <div class="with-side">
    <ul class="list card area-list">
      for area in @all_areas {
        <AreaRow area={area} sightlines={@sightlines.filter(line => line.from.id == area.id)}/>
      }
    </ul>
    <NewAreaForm/>
  </div>
}

view AreaRow(area: Area, sightlines: List<Sightline>) {
  live decision = calls.deciding_on(area)
  var is_editing = false

  <li>
    <div><strong>{area.name}</strong></div>
    <button class="ghost small" aria-label="Rename {area.name}" on.click={@is_editing = true}>
      "Rename"
    </button>
    <button
      class="ghost small"
      aria-label="Remove {area.name}"
      on.click={
        if await dialog.confirm("Remove {area.name}?", accept: "Remove", is_destructive: true) {
          await Server.areas.remove(@decision.seen)
        }
      }
    >
      "Remove"
    </button>
    if not sightlines.is_empty() {
      <p class="row sightlines">
        <span class="muted">"In sight:"</span>
        for line in sightlines key line.to.id { <SightButton line={line}/> }
      </p>
    }
    if @is_editing { <AreaEditor area={area} on.close={@is_editing = false}/> }
  </li>
}

view SightButton(line: Sightline) {
  <button
    class="small"
    aria-label="{line.to.name} is in sight of {line.from.name}"
    aria-pressed={line.is_clear}
    on.click={
      if line.is_clear {
        await Server.sight.mark_blocked(line.from.id, line.to.id)
      } else {
        await Server.sight.mark_clear(line.from.id, line.to.id, line.times_blocked)
      }
    }
  >
    <Icon name={if line.is_clear { icons.eye } else { icons.eye_off }}/>{line.to.name}
  </button>
}

view NewAreaForm() {
  <form
    class="card"
    on.submit={
      _ = await Server.areas.add(form)
      form.reset()
    }
  >
    <h2>"Add an area"</h2>
    <Field label="New area" name="name" required/>
    <button class="primary">"Add area"</button>
  </form>
}

view AreaEditor(area: Area, on.close) {
  var draft = Draft.of(area.name)

  <dialog.Dialog aria-label="Rename an area" on.close={on.close()}>
    <form
      edits={edit @draft}
      key={area.id}
      on.submit={
        await Server.areas.rename(area.id, form)
        on.close()
      }
    >
      <h2>"Rename an area"</h2>
      <p class="muted">"Everyone in it stays there, so add a different place as a new area."</p>
      <Field label="Name" value={edit @draft} required autofocus/>
      <footer>
        <button type="button" on.click={on.close()}>"Cancel"</button>
        <button class="primary">"Save"</button>
      </footer>
    </form>
  </dialog.Dialog>
}
