// A screening's place, and the time of each replay.
import icons { Icon }
import ../../src/programme { Topic }
import ../../src/screenings { ListedScreening }
import ./screening_form { EditScreeningDialog }

pub view ScreeningTile(topic: Topic, listed: ListedScreening, may_edit: Bool, children: view()) {
  var is_editing = false
  live starts = listed.details.starts
  live name: Text = "{@starts.in_words()} · {listed.details.place}"

  <div class="stack screening">
    <header class="row">
      <hgroup>
        <small class="lead-in">"Screening"</small>
        <h3>{@name}</h3>
      </hgroup>
      if may_edit {
        <a class="button small" href="/screenings/{listed.id}" aria-label="Register for {@name}">
          <Icon name={icons.clipboard_check}/>"Register"
        </a>
        <button
          class="ghost icon small"
          aria-label="Edit the screening on {@name}"
          on.click={@is_editing = true}
        >
          <Icon name={icons.pencil}/>
        </button>
      }
    </header>
    <ol class="replays">
      for replay in listed.replays key replay.talk.id {
        <li>
          <strong>
            if replay.starts.day == @starts.day {
              {replay.starts.hour_and_minute()}
            } else {
              {replay.starts.in_words()}
            }
          </strong>
          " {replay.talk.title} "
          <small class="muted">"{replay.talk.minutes} min"</small>
        </li>
      }
    </ol>
    children()
  </div>
  if @is_editing {
    <EditScreeningDialog topic={topic} listed={listed} on.close={@is_editing = false}/>
  }
}
