// The dialogs on the People screen.
import editing { Draft }
import time
import widgets/dialog
import widgets/toasts
import ../../src/people { ListedPerson, PersonDetails }
import ../../src/roles { Role }
import ./layout { Field }

pub view InviteDialog(today: time.Date, on.close) {
  var draft = Draft<PersonDetails>.blank().preset((edit new) => new.joined_on.set(today))

  <dialog.AlertDialog aria-label="Invite someone" on.close={on.close()}>
    <form
      edits={edit @draft}
      key={1}
      on.submit={
        _ = await Server.people.invite(form)
        toasts.show("The invitation is on its way.", kind: :success)
        on.close()
      }
    >
      <h2>"Invite someone"</h2>
      <Field label="Their email" name="email" type="email" required autocomplete="off" autofocus/>
      <PersonFields person={edit @draft}/>
      <footer>
        <button type="button" on.click={on.close()}>"Cancel"</button>
        <button class="primary">"Send invitation"</button>
      </footer>
    </form>
  </dialog.AlertDialog>
}

pub view MemberListDialog(today: time.Date, on.close) {
  <dialog.AlertDialog aria-label="Invite a list of members" on.close={on.close()}>
    // allow(unchecked-edit): it only adds people, and suggests today as their day
    <form
      data-never-store=""
      on.submit={
        count = await Server.people.invite_members(form)
        toasts.show(
          "Invitations are on their way to {count.with_noun("member", "members")}.",
          kind: :success,
        )
        on.close()
      }
    >
      <h2>"Invite a list of members"</h2>
      <p class="muted">
        "Give each a line, with their name, their email and, if you know it, their table. You can paste those columns from a spreadsheet."
      </p>
      <div>
        <label>
          "Members"
          <textarea
            name="list"
            class="member-list"
            placeholder="Ann Kelly, ann@example.com, 4"
            required
            autofocus
          ></textarea>
        </label>
      </div>
      <Field label="Joined on (optional)" name="joined_on" type="date" value={today}/>
      <footer>
        <button type="button" on.click={on.close()}>"Cancel"</button>
        <button class="primary">"Send invitations"</button>
      </footer>
    </form>
  </dialog.AlertDialog>
}

pub view EditPersonDialog(person: ListedPerson, on.close) {
  var draft = Draft.of(person.details)

  <dialog.AlertDialog aria-label="Edit a person" on.close={on.close()}>
    <form
      edits={edit @draft}
      key={person.id}
      on.submit={
        await Server.people.update(person.id, form)
        on.close()
      }
    >
      <h2>"Edit {person.details.name}"</h2>
      <PersonFields person={edit @draft}/>
      <footer>
        <button type="button" on.click={on.close()}>"Cancel"</button>
        <button class="primary">"Save"</button>
      </footer>
    </form>
  </dialog.AlertDialog>
}

pub view CorrectAddressDialog(person: ListedPerson, on.close) {
  var draft = Draft.of(person.email)

  <dialog.AlertDialog aria-label="Correct an address" on.close={on.close()}>
    <form
      edits={edit @draft}
      key={person.id}
      on.submit={
        await Server.people.correct_address(person.id, form)
        toasts.show("A new invitation is on its way to {person.details.name}.", kind: :success)
        on.close()
      }
    >
      <h2>"Correct {person.details.name}'s address"</h2>
      <p class="muted">
        "They keep their details and marks. An invitation goes to the new address, and every earlier link stops working."
      </p>
      <Field
        label="Their email"
        type="email"
        value={edit @draft}
        required
        autocomplete="off"
        autofocus
      />
      <footer>
        <button type="button" on.click={on.close()}>"Cancel"</button>
        <button class="primary">"Send invitation"</button>
      </footer>
    </form>
  </dialog.AlertDialog>
}

table role_label(role: Role) -> Str {
  :member      => "Member"
  :facilitator => "Facilitator"
  :secretariat => "Secretariat"
}

view PersonFields(edit person: Draft<PersonDetails>) {
  <Field label="Their name" value={edit @person.name} required autocomplete="off"/>
  <div class="field-row">
    <label>
      "Their role"
      <select value={edit @person.role}>
        for role in Role.all key role { <option value={role}>{role_label(role)}</option> }
      </select>
    </label>
    <Field label="Their table (optional)" inputmode="numeric" value={edit @person.table_number}/>
  </div>
  <Field label="Joined on (optional)" type="date" value={edit @person.joined_on}/>
  if @person.role.value() is some(:secretariat) {
    <p class="alert warning">
      "They'll see every member's record, and can change anyone's role, including yours."
    </p>
  }
}

pub view SeatDialog(ids: List<Text>, on.moved, on.close) {
  <dialog.AlertDialog aria-label="Move to a table" on.close={on.close()}>
    <form
      on.submit={
        await Server.people.seat(ids, form)
        on.moved()
        on.close()
      }
    >
      <h2>"Move {ids.size.with_noun("person", "people")}"</h2>
      <Field label="To table" name="table_number" inputmode="numeric" required autofocus/>
      <footer>
        <button type="button" on.click={on.close()}>"Cancel"</button>
        <button class="primary">"Move"</button>
      </footer>
    </form>
  </dialog.AlertDialog>
}
