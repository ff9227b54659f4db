// One talk's register. It's made for a phone in a busy room, so each mark is one tap and shows at
// once.
import icons { Icon }
import ../../src/account
import ../../src/attendance { Line }
import ../../src/record { Presence, is_still_to_mark }
import ./layout { BackLink, Shell }
import ./seating { table_name, table_numbers }

view RegisterScreen(talk_id: Text) at "/attendance/{talk_id}" in Shell {
  live me = await Server.account.me()
  live register = await Server.attendance.register(talk_id)
  live talk = @register.talk

  <title>{@talk.title}</title>
  <header>
    <hgroup>
      <BackLink href="/attendance">"All talks"</BackLink>
      <h1>{@talk.title}</h1>
      <p>"{@talk.speaker} · {@talk.starts.in_words()} · {@register.topic}"</p>
    </hgroup>
  </header>
  if not @register.has_begun {
    <p class="alert">"This register opens when the talk begins."</p>
  }
  if @register.lines.is_empty() {
    <p class="empty">"There are no members for you to mark yet."</p>
  }
  <div class="table-registers">
    for number in table_numbers(@register.lines.map(line => line.table_number)) key number else 0 {
      <TableRegister
        talk_id={talk_id}
        name={table_name(number)}
        lines={@register.lines.filter(line => line.table_number == number)}
        is_open={@register.has_begun}
      />
    }
  </div>
  if @me.role is :facilitator and @register.lines.any(line => line.needs_this) {
    <p class="muted">
      "These flags go by attendance alone, so a member may already have caught up by reading or at a screening."
    </p>
  }
  if @register.has_begun {
    <p class="muted">
      "To clear a mark, press it again. A correction never changes what a member has read."
    </p>
  }
}

// A mark that's being saved is shown until the server replies, and goes back if it's refused.
fn shown_presence(talk_id: Str, line: Line) -> Presence? {
  match Server.attendance.mark.pending_for(line.member_id) {
    some(call) if call.talk_id == talk_id => call.presence
    else => line.presence
  }
}

view TableRegister(talk_id: Text, name: Str, lines: List<Line>, is_open: Bool) {
  // "The rest" goes by what's shown, since a mark that's being saved may never reach the server.
  // The count and the badge go by what's saved.
  live rest = lines
    .filter(line => not line.joined_later and not line.placed_later)
    .filter(line => shown_presence(talk_id, line) is none)
    .map(line => line.member_id)
  live present = lines.count(line => line.presence == :present)
  live action_name = if @rest.size == lines.size {
    "Mark all present"
  } else {
    "Mark the rest present"
  }

  <article class="card stack table-register">
    <header class="row">
      <hgroup>
        <h2>{name}</h2>
        <p>"{@present} of {lines.size} present"</p>
      </hgroup>
      if is_open and not @rest.is_empty() {
        <button
          class="end"
          aria-label="{@action_name}: {name}"
          on.click={await Server.attendance.mark_rest_present(talk_id, @rest)}
        >
          <Icon name={icons.check_check}/>{@action_name}
        </button>
      } else if not lines.any(line => is_still_to_mark(line.presence, line.joined_later)) {
        <span class="badge success end">"All marked"</span>
      }
    </header>
    <ul class="list">
      for line in lines {
        <MemberLine talk_id={talk_id} line={line} is_open={is_open}/>
      }
    </ul>
  </article>
}

view MemberLine(talk_id: Text, line: Line, is_open: Bool) {
  // A flag that goes leaves its space, or the buttons below would move between two taps.
  var was_flagged = line.needs_this
  live presence = shown_presence(talk_id, line)

  // Pressing the button that's already down clears the mark.
  fn press(choice: Presence) {
    Server.attendance.mark(
      line.member_id,
      talk_id,
      if @presence == choice { none } else { some(choice) },
    )
  }

  <li>
    <div>
      {line.name}
      <small>
        if line.marked_by is some(name) {
          "Marked by {name}"
        } else if line.joined_later {
          "Joined later"
        } else {
          "Not marked"
        }
      </small>
      if line.needs_this or @was_flagged {
        <div class="flag">
          if line.needs_this { <span class="badge warning">"Needs this"</span> }
        </div>
      }
    </div>
    <div class="marks" role="group" aria-label={line.name}>
      for choice in Presence.all key choice {
        <button
          class={choice.name}
          aria-label="{line.name} {choice.name}"
          aria-pressed={@presence == choice}
          disabled={not is_open}
          on.click={press(choice)}
        >
          if choice is :present { "Present" } else { "Absent" }
        </button>
      }
    </div>
  </li>
}
