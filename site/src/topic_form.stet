// The dialog in which the secretariat adds a topic or edits one.
import calls
import editing { Draft }
import icons { Icon }
import widgets/dialog
import ../../src/programme { Topic, TopicDetails }
import ../../src/topics
import ./layout { Field }

pub view NewTopicDialog(on.close) {
  var draft = Draft<TopicDetails>.blank().preset((edit new) => {
    for id in 1..=2 { new.viewpoints.add().id.set(id) }
  })

  <dialog.AlertDialog aria-label="Add a topic" on.close={on.close()}>
    <form
      edits={edit @draft}
      key={1}
      on.submit={
        _ = await Server.topics.add(form)
        on.close()
      }
    >
      <h2>"Add a topic"</h2>
      <TopicFields topic={edit @draft}/>
      <footer>
        <button type="button" on.click={on.close()}>"Cancel"</button>
        <button class="primary">"Save topic"</button>
      </footer>
    </form>
  </dialog.AlertDialog>
}

pub view EditTopicDialog(topic: Topic, on.close) {
  live details = topic.details()
  live decision = calls.deciding_on(@details)
  var draft = Draft.of(@details)

  <dialog.AlertDialog aria-label="Edit the topic" on.close={on.close()}>
    <form
      edits={edit @draft}
      key={topic.id}
      on.submit={
        await Server.topics.update(topic.id, form)
        on.close()
      }
    >
      <h2>"Edit the topic"</h2>
      <TopicFields topic={edit @draft}/>
      <footer>
        <button
          type="button"
          class="ghost danger delete"
          on.click={
            if await dialog.confirm(
              "Delete “{topic.title}”?",
              accept: "Delete",
              is_destructive: true,
            ) {
              await Server.topics.delete(topic.id, @decision.seen)
            }
          }
        >
          "Delete topic"
        </button>
        <button type="button" on.click={on.close()}>"Cancel"</button>
        <button class="primary">"Save topic"</button>
      </footer>
    </form>
  </dialog.AlertDialog>
}

view TopicFields(edit topic: Draft<TopicDetails>) {
  <Field label="Topic" value={edit @topic.title} required autofocus/>
  <div>
    <label>"The question (optional)" <textarea value={edit @topic.question}></textarea></label>
  </div>
  <div class="field-row">
    <Field label="Day of the discussion" type="date" value={edit @topic.discussion.day} required/>
    <Field label="Time" type="time" value={edit @topic.discussion.time} required/>
  </div>
  <fieldset class="stack viewpoint-fields">
    <legend>"Viewpoints"</legend>
    <small class="muted">"A member has to hear each of these to be caught up."</small>
    for index, _viewpoint in @topic.viewpoints {
      <div class="row">
        <div>
          <input
            aria-label="Viewpoint {index + 1}"
            value={edit @topic.viewpoints[index].name}
            required
          />
        </div>
        <button
          type="button"
          class="ghost icon"
          aria-label="Remove viewpoint {index + 1}"
          disabled={@topic.viewpoints.size <= 2}
          on.click={_ = @topic.viewpoints.remove(index)}
        >
          <Icon name={icons.x}/>
        </button>
      </div>
    }
    <button
      type="button"
      class="small"
      on.click={@topic.viewpoints.add().id.set(Random.below(1 << 50))}
    >
      <Icon name={icons.plus}/>"Add a viewpoint"
    </button>
  </fieldset>
}
