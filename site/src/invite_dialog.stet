// Invites someone by mail.
import widgets/dialog
import widgets/toasts
import ../../src/people
import ../../src/roles { Role }
import ./layout { Field }

pub table role_title(role: Role) -> Str {
  :waiting => "Waiting"
  :crew    => "Crew"
  :lead    => "Logistics lead"
  :admin   => "Admin"
}

pub view InviteDialog(is_admin: Bool, on.close) {
  live offered: List<Role> = if is_admin { [:crew, :lead, :admin] } else { [:crew] }

  <dialog.Dialog aria-label="Invite someone" on.close={on.close()}>
    <form
      on.submit={
        await Server.people.invite(form)
        toasts.show("The invitation is on its way.", kind: :success)
        on.close()
      }
    >
      <h2>"Invite someone"</h2>
      <Field label="Their name" name="name" required autocomplete="off"/>
      <Field label="Their email" name="email" type="email" required autocomplete="off"/>
      <label>
        "Their role"
        <select name="role">
          for role in @offered key role { <option value={role}>{role_title(role)}</option> }
        </select>
      </label>
      if is_admin {
        <p class="muted">"An admin can demote or disable any other admin, including you."</p>
      }
      <footer>
        <button type="button" class="ghost" on.click={on.close()}>"Cancel"</button>
        <button class="primary">"Invite"</button>
      </footer>
    </form>
  </dialog.Dialog>
}
