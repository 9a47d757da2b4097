// The form by which a steward invites someone by mail.
import widgets/toasts
import ../../src/people
import ../../src/roles { Role }
import ./layout { Field }

pub view InviteForm(may_give_roles: Bool) {
  <form
    class="card"
    key={1}
    on.submit={
      await Server.people.invite(form)
      form.reset()
      toasts.show("The invitation is on its way.", kind: :success)
    }
  >
    <Field label="Their name" name="name" required autocomplete="off"/>
    <Field label="Their email" name="email" type="email" required autocomplete="off"/>
    if may_give_roles {
      <label>
        "Their role"
        <select name="role">
          for role in Role.all key role { <option value={role}>{role.name}</option> }
        </select>
      </label>
      <p class="muted">"An admin can demote or disable any other admin, including you."</p>
    }
    <label><input type="checkbox" name="moves_in" checked/> "They live here now"</label>
    <button class="primary">"Invite"</button>
  </form>
}
