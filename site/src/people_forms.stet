// The dialogs in which a coordinator adds people.
import widgets/dialog
import ../../src/people
import ../../src/roles { Role }
import ./layout { Field }

pub view InviteDialog(is_admin: Bool, on.close) {
  <dialog.Dialog aria-label="Invitation" on.close={on.close()}>
    <form
      on.submit={
        await Server.people.invite(form)
        on.close()
      }
    >
      <h2>"Invite someone by email"</h2>
      <Field label="Their name" name="name" required autocomplete="off"/>
      <Field label="Their email" name="email" type="email" required autocomplete="off"/>
      <label>
        "Their role"
        <select name="role">
          for role in Role.all.filter(it => is_admin or it is :volunteer) key role {
            <option value={role}>{role.name}</option>
          }
        </select>
      </label>
      if is_admin {
        <p class="muted">"An admin can demote or disable any other admin, including you."</p>
      }
      <footer>
        <button type="button" on.click={on.close()}>"Cancel"</button>
        <button class="primary">"Invite"</button>
      </footer>
    </form>
  </dialog.Dialog>
}

pub view WalkInDialog(on.close) {
  <dialog.Dialog aria-label="New walk-in" on.close={on.close()}>
    <form
      on.submit={
        _ = await Server.people.add_walk_in(form)
        on.close()
      }
    >
      <h2>"New walk-in"</h2>
      <p class="muted">
        "A walk-in has no account. You request their passes, or check them in as a leader, from the board."
      </p>
      <Field label="Their name" name="name" required autocomplete="off"/>
      <footer>
        <button type="button" on.click={on.close()}>"Cancel"</button>
        <button class="primary">"Add"</button>
      </footer>
    </form>
  </dialog.Dialog>
}
