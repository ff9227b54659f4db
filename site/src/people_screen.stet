// The roll, where the secretariat invites people and seats them.
import icons { Icon }
import extra/data_table { DataTable }
import widgets/dialog
import widgets/menus
import widgets/toasts
import ../../src/people { ListedPerson }
import ./layout { Shell }
import ./person_forms {
  CorrectAddressDialog, EditPersonDialog, InviteDialog, MemberListDialog, SeatDialog,
}

view PeopleScreen() at "/people" in Shell {
  live everyone = await Server.people.list()
  live today = await Server.people.today()
  live columns = [
    data_table.column("details.name", "Name"),
    data_table.column("email", "Email"),
    data_table.column("details.role", "Role", filter: true),
    data_table.column("details.table_number", "Table"),
    data_table.column("status", "Status", filter: true),
    data_table.actions_column("Actions"),
  ]
  live roll = data_table.table(
    @everyone,
    person => person.id,
    @columns,
    default_sort: "details.name",
    selectable: true,
  )
  var is_inviting = false
  var is_pasting = false
  var is_seating = false

  <title>"People"</title>
  <header>
    <hgroup>
      <h1>"People"</h1>
      <p>"A facilitator takes attendance for the members at their own table."</p>
    </hgroup>
    <button on.click={@is_pasting = true}>
      <Icon name={icons.clipboard_list}/>"Invite a list"
    </button>
    <button class="primary" on.click={@is_inviting = true}>
      <Icon name={icons.user_plus}/>"Invite someone"
    </button>
  </header>
  <DataTable table={@roll} label="People">
    view cell(person, field) {
      match field {
        "details.name" if person.details.role is :member => <a href="/people/{person.id}">
          {person.details.name}
        </a>
        "actions" => <PersonMenu person={person}/>
        else => "{@roll.cell_text(person, field)}"
      }
    }
    view buttons() {
      <button disabled={@roll.selected.size == 0} on.click={@is_seating = true}>
        "Move to a table"
      </button>
    }
  </DataTable>
  if @is_inviting {
    <InviteDialog today={@today} on.close={@is_inviting = false}/>
  }
  if @is_pasting {
    <MemberListDialog today={@today} on.close={@is_pasting = false}/>
  }
  if @is_seating {
    <SeatDialog
      ids={@roll.selected_rows().map(person => person.id)}
      on.moved={@roll.clear_selection()}
      on.close={@is_seating = false}
    />
  }
}

view PersonMenu(person: ListedPerson) {
  live name = person.details.name
  var is_editing = false
  var is_correcting = false

  action invite_again() {
    skip if running

    await Server.people.invite_again(person.id)
    toasts.show("A new invitation is on its way to {@name}.", kind: :success)
  }

  action withdraw() {
    skip if running

    detail = "They'll be taken off the roll, along with any attendance that was marked for them."
    if await dialog.confirm(
      "Withdraw {@name}'s invitation?",
      detail: detail,
      accept: "Withdraw",
      is_destructive: true,
    ) {
      await Server.people.withdraw(person.id)
    }
  }

  <menus.Menu class="ghost icon small" aria-label="Actions for {@name}">
    view label() { <Icon name={icons.ellipsis}/> }
    <menus.MenuItem on.click={@is_editing = true}>"Edit their details"</menus.MenuItem>
    if person.status is :invited {
      <menus.MenuItem on.click={invite_again()}>"Send the invitation again"</menus.MenuItem>
      <menus.MenuItem on.click={@is_correcting = true}>"Correct the address"</menus.MenuItem>
      <menus.MenuItem on.click={withdraw()}>"Withdraw the invitation"</menus.MenuItem>
    }
    if not person.is_me {
      has_left = person.status is :left
      <menus.MenuItem on.click={await Server.people.set_has_left(person.id, not has_left)}>
        if has_left { "Bring back to the assembly" } else { "Mark as having left" }
      </menus.MenuItem>
    }
  </menus.Menu>
  if @is_editing {
    <EditPersonDialog person={person} on.close={@is_editing = false}/>
  }
  if @is_correcting {
    <CorrectAddressDialog person={person} on.close={@is_correcting = false}/>
  }
}
