// The dialog in which the secretariat adds a talk or edits one.
import calls
import editing { Draft }
import widgets/dialog
import ../../src/programme { Talk, TalkDetails, Topic, Viewpoint }
import ../../src/talks
import ../../src/topics
import ./layout { Field }

pub view NewTalkDialog(topic: Topic, viewpoint: Viewpoint, on.close) {
  var draft = Draft<TalkDetails>.blank().preset((edit new) => {
    new.topic_id.set(topic.id)
    new.viewpoint_id.set(viewpoint.id)
    new.starts.day.set(topic.discussion.day)
  })

  <dialog.AlertDialog aria-label="Add a talk" on.close={on.close()}>
    <form
      edits={edit @draft}
      key={viewpoint.id}
      on.submit={
        _ = await Server.talks.add(form)
        on.close()
      }
    >
      <hgroup>
        <h2>"Add a talk"</h2>
        <p>"{topic.title}: {viewpoint.name}"</p>
      </hgroup>
      <TalkFields talk={edit @draft}/>
      <footer>
        <button type="button" on.click={on.close()}>"Cancel"</button>
        <button class="primary">"Save talk"</button>
      </footer>
    </form>
  </dialog.AlertDialog>
}

pub view EditTalkDialog(talk: Talk, on.close) {
  live details = talk.details()
  live decision = calls.deciding_on(@details)
  var draft = Draft.of(@details)

  <dialog.AlertDialog aria-label="Edit the talk" on.close={on.close()}>
    <form
      edits={edit @draft}
      key={talk.id}
      on.submit={
        await Server.talks.update(talk.id, form)
        on.close()
      }
    >
      <h2>"Edit the talk"</h2>
      <TalkFields talk={edit @draft}/>
      <FilingFields talk={edit @draft} saved={talk}/>
      <footer>
        <button
          type="button"
          class="ghost danger delete"
          on.click={
            if await dialog.confirm(
              "Delete “{talk.title}”?",
              accept: "Delete",
              is_destructive: true,
            ) {
              await Server.talks.delete(talk.id, @decision.seen)
            }
          }
        >
          "Delete talk"
        </button>
        <button type="button" on.click={on.close()}>"Cancel"</button>
        <button class="primary">"Save talk"</button>
      </footer>
    </form>
  </dialog.AlertDialog>
}

view TalkFields(edit talk: Draft<TalkDetails>) {
  <Field label="Title" value={edit @talk.title} required autofocus/>
  <Field label="Speaker" value={edit @talk.speaker} required/>
  <div class="field-row">
    <Field label="Day" type="date" value={edit @talk.starts.day} required/>
    <Field label="Starts at" type="time" value={edit @talk.starts.time} required/>
    <Field label="Minutes" inputmode="numeric" value={edit @talk.minutes} required/>
  </div>
  <Field label="Link to the transcript (optional)" type="url" value={edit @talk.transcript}/>
}

// For a talk that was listed under the wrong topic or viewpoint.
view FilingFields(edit talk: Draft<TalkDetails>, saved: Talk) {
  live all_topics = Server.topics.list()

  fn viewpoints() -> List<Viewpoint> {
    choices = @all_topics else return []
    chosen = choices.first_where(topic => @talk.topic_id.value() == topic.id) else return []
    chosen.viewpoints
  }

  // A viewpoint's id means something else under another topic, so it's never carried over.
  fn reset_viewpoint() {
    if @talk.topic_id.value() == saved.topic_id {
      @talk.viewpoint_id.set(saved.viewpoint_id)
    } else {
      editing.enter(edit @talk.viewpoint_id, "")
    }
  }

  if @all_topics is some(choices) {
    <div class="field-row">
      <label>
        "Topic"
        <select value={edit @talk.topic_id} on.change={reset_viewpoint()}>
          for topic in choices { <option value={topic.id}>{topic.title}</option> }
        </select>
      </label>
      <div>
        <label>
          "Viewpoint"
          <select value={edit @talk.viewpoint_id} required>
            if @talk.viewpoint_id.value() is none { <option value="">"Choose a viewpoint"</option> }
            for viewpoint in viewpoints() { <option value={viewpoint.id}>{viewpoint.name}</option> }
          </select>
        </label>
      </div>
    </div>
  }
}
