// The dialog in which the secretariat lists a screening or edits one.
import calls
import editing { Draft }
import icons { Icon }
import extra/sortable { Sortable }
import widgets/dialog
import ../../src/programme { Talk, Topic }
import ../../src/screenings { ListedScreening, ScreeningDetails }
import ../../src/talks
import ./layout { Field }

pub view NewScreeningDialog(topic: Topic, talk_ids: List<Text>, on.close) {
  var draft = Draft<ScreeningDetails>.blank().preset((edit new) => {
    new.topic_id.set(topic.id)
    new.starts.day.set(topic.discussion.day)
    new.talk_ids.set(talk_ids)
  })

  <dialog.AlertDialog aria-label="Add a screening" on.close={on.close()}>
    <form
      edits={edit @draft}
      key={topic.id}
      on.submit={
        _ = await Server.screenings.add(form)
        on.close()
      }
    >
      <hgroup>
        <h2>"Add a screening"</h2>
        <p>{topic.title}</p>
      </hgroup>
      <ScreeningFields topic={topic} screening={edit @draft}/>
      <footer>
        <button type="button" on.click={on.close()}>"Cancel"</button>
        <button class="primary">"Save screening"</button>
      </footer>
    </form>
  </dialog.AlertDialog>
}

pub view EditScreeningDialog(topic: Topic, listed: ListedScreening, on.close) {
  live decision = calls.deciding_on(listed.details)
  var draft = Draft.of(listed.details)

  <dialog.AlertDialog aria-label="Edit the screening" on.close={on.close()}>
    <form
      edits={edit @draft}
      key={listed.id}
      on.submit={
        await Server.screenings.update(listed.id, form)
        on.close()
      }
    >
      <h2>"Edit the screening"</h2>
      <ScreeningFields topic={topic} screening={edit @draft}/>
      <footer>
        <button
          type="button"
          class="ghost danger delete"
          on.click={
            if await dialog.confirm(
              "Delete this screening?",
              accept: "Delete",
              is_destructive: true,
            ) {
              await Server.screenings.delete(listed.id, @decision.seen)
            }
          }
        >
          "Delete screening"
        </button>
        <button type="button" on.click={on.close()}>"Cancel"</button>
        <button class="primary">"Save screening"</button>
      </footer>
    </form>
  </dialog.AlertDialog>
}

view ScreeningFields(topic: Topic, edit screening: Draft<ScreeningDetails>) {
  live all_talks = Server.talks.list()

  <Field label="Place" value={edit @screening.place} required autofocus/>
  <div class="field-row">
    <Field label="Day" type="date" value={edit @screening.starts.day} required/>
    <Field label="Starts at" type="time" value={edit @screening.starts.time} required/>
  </div>
  if @all_talks is some(listed) {
    <RunningOrder
      topic={topic}
      its_talks={listed.filter(talk => talk.topic_id == topic.id)}
      chosen={@screening.talk_ids.map(id => id.text())}
      on.change={@screening.talk_ids.set(value)}
    />
  }
}

// Someone else may delete or move a talk while it's in the form.
fn title_of(its_talks: [Talk], id: Str) -> Text {
  talk =
    its_talks.first_where(it => it.id == id) else return "A talk that's no longer on this topic"
  talk.title
}

view RunningOrder(topic: Topic, its_talks: List<Talk>, chosen: List<Text>, on.change: List<Text>) {
  <fieldset class="stack running-order">
    <legend>"Talks to replay, in order"</legend>
    <small class="muted">"They're replayed back to back. Drag one to move it."</small>
    <Sortable
      items={chosen}
      id={id => id}
      name={id => title_of(its_talks, id)}
      label="Talks to replay"
      on.move={
        var moved = copy chosen
        value.apply(edit moved, id => id)
        on.change(moved)
      }
    >
      view row(id) {
        <div class="talk-text">
          <strong>{title_of(its_talks, id)}</strong>
          if its_talks.first_where(it => it.id == id) is some(talk) {
            <TalkFacts topic={topic} talk={talk}/>
          }
        </div>
        <button
          type="button"
          class="ghost icon"
          aria-label="Take out {title_of(its_talks, id)}"
          on.click={on.change(chosen.filter(other => other != id))}
        >
          <Icon name={icons.x}/>
        </button>
      }
    </Sortable>
    for talk in its_talks if not chosen.has(talk.id) {
      <button
        type="button"
        class="ghost spare-talk"
        aria-label="Add {talk.title}"
        on.click={on.change(chosen + [talk.id])}
      >
        <Icon name={icons.plus}/>
        <span class="talk-text">{talk.title}<TalkFacts topic={topic} talk={talk}/></span>
      </button>
    }
  </fieldset>
}

view TalkFacts(topic: Topic, talk: Talk) {
  viewpoint = topic.viewpoints.first_where(it => it.id == talk.viewpoint_id) else return

  <small>"{viewpoint.name} · {talk.minutes} min"</small>
}
