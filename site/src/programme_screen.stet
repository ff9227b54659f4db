// The topics, each with its viewpoints.
import icons { Icon }
import ../../src/account
import ../../src/programme { Topic }
import ../../src/topics
import ./layout { Shell }
import ./topic_form { EditTopicDialog, NewTopicDialog }

view ProgrammeScreen() at "/programme" in Shell {
  live all_topics = await Server.topics.list()
  live me = await Server.account.me()
  live may_edit = @me.role is :secretariat
  var is_adding = false

  <title>"Programme"</title>
  <header>
    <hgroup>
      <h1>"Programme"</h1>
      <p>"Every topic, and who speaks for each viewpoint. Times are Irish time."</p>
    </hgroup>
    if @may_edit {
      <button class="primary" on.click={@is_adding = true}>
        <Icon name={icons.plus}/>"Add a topic"
      </button>
    }
  </header>
  if @is_adding { <NewTopicDialog on.close={@is_adding = false}/> }
  if @all_topics.is_empty() { <p class="empty">"No topics have been listed yet."</p> }
  for topic in @all_topics { <TopicCard topic={topic} may_edit={@may_edit}/> }
}

view TopicCard(topic: Topic, may_edit: Bool) {
  var is_editing = false

  <article class="card stack topic">
    <header>
      <hgroup>
        <h2>{topic.title}</h2>
        <p>"Discussion: {topic.discussion.in_words()}"</p>
      </hgroup>
      if may_edit {
        <button class="small" aria-label="Edit {topic.title}" on.click={@is_editing = true}>
          <Icon name={icons.pencil}/>"Edit topic"
        </button>
      }
    </header>
    if not topic.question.is_blank() { <p class="question">{topic.question}</p> }
    <div class="viewpoints">
      for viewpoint in topic.viewpoints {
        <div class="viewpoint"><h3>{viewpoint.name}</h3></div>
      }
    </div>
  </article>
  if @is_editing {
    <EditTopicDialog topic={topic} on.close={@is_editing = false}/>
  }
}
