// The topics, each with its viewpoints, their talks and its screenings.
import icons { Icon }
import ../../share/clock
import ../../src/account
import ../../src/programme { Talk, Topic, Viewpoint }
import ../../src/screenings { ListedScreening }
import ../../src/talks
import ../../src/topics
import ./layout { Shell }
import ./screening_form { NewScreeningDialog }
import ./screening_tile { ScreeningTile }
import ./talk_form { EditTalkDialog, NewTalkDialog }
import ./talk_text { TalkText, TranscriptLink }
import ./topic_form { EditTopicDialog, NewTopicDialog }

view ProgrammeScreen() at "/programme" in Shell {
  live all_topics = await Server.topics.list()
  live all_talks = await Server.talks.list()
  live all_screenings = await Server.screenings.list()
  live me = await Server.account.me()
  live may_edit = @me.role is :secretariat
  var is_adding = false

  <title>"Programme"</title>
  <header>
    <hgroup>
      <h1>"Programme"</h1>
      <p>"Every topic, and who speaks for each viewpoint. Times are Irish time."</p>
    </hgroup>
    if @may_edit {
      <button class="primary" on.click={@is_adding = true}>
        <Icon name={icons.plus}/>"Add a topic"
      </button>
    }
  </header>
  if @is_adding { <NewTopicDialog on.close={@is_adding = false}/> }
  if @all_topics.is_empty() { <p class="empty">"No topics have been listed yet."</p> }
  for topic in @all_topics {
    <TopicCard
      topic={topic}
      its_talks={@all_talks.filter(talk => talk.topic_id == topic.id)}
      its_screenings={@all_screenings.filter(it => it.details.topic_id == topic.id)}
      may_edit={@may_edit}
    />
  }
}

view TopicCard(
  topic: Topic,
  its_talks: List<Talk>,
  its_screenings: List<ListedScreening>,
  may_edit: Bool,
) {
  var is_editing = false
  var is_adding = false

  <article class="card stack topic">
    <header>
      <hgroup>
        <h2>{topic.title}</h2>
        <p>"Discussion: {topic.discussion.in_words()}"</p>
      </hgroup>
      if may_edit {
        <button class="small" aria-label="Edit {topic.title}" on.click={@is_editing = true}>
          <Icon name={icons.pencil}/>"Edit topic"
        </button>
      }
    </header>
    if not topic.question.is_blank() { <p class="question">{topic.question}</p> }
    <div class="viewpoints">
      for viewpoint in topic.viewpoints {
        <ViewpointColumn
          topic={topic}
          viewpoint={viewpoint}
          its_talks={its_talks.filter(talk => talk.viewpoint_id == viewpoint.id)}
          may_edit={may_edit}
        />
      }
    </div>
    for listed in its_screenings {
      <ScreeningTile topic={topic} listed={listed} may_edit={may_edit}/>
    }
    if may_edit and not its_talks.is_empty() {
      <div>
        <button
          class="ghost small"
          aria-label="Add a screening for {topic.title}"
          on.click={@is_adding = true}
        >
          <Icon name={icons.plus}/>"Add a screening"
        </button>
      </div>
    }
  </article>
  if @is_adding {
    <NewScreeningDialog topic={topic} talk_ids={[]} on.close={@is_adding = false}/>
  }
  if @is_editing {
    <EditTopicDialog topic={topic} on.close={@is_editing = false}/>
  }
}

view ViewpointColumn(topic: Topic, viewpoint: Viewpoint, its_talks: List<Talk>, may_edit: Bool) {
  var is_adding = false

  <div class="viewpoint">
    <h3>{viewpoint.name}</h3>
    if not its_talks.any(talk => clock.has_ended(talk.starts, talk.minutes, topic.discussion)) {
      <p class="alert warning">"No talk presents this viewpoint before the discussion."</p>
    }
    <ul class="talks">
      for talk in its_talks { <TalkRow talk={talk} may_edit={may_edit}/> }
    </ul>
    if may_edit {
      <button
        class="ghost small add-talk"
        aria-label="Add a talk for {viewpoint.name}"
        on.click={@is_adding = true}
      >
        <Icon name={icons.plus}/>"Add a talk"
      </button>
    }
  </div>
  if @is_adding {
    <NewTalkDialog topic={topic} viewpoint={viewpoint} on.close={@is_adding = false}/>
  }
}

view TalkRow(talk: Talk, may_edit: Bool) {
  var is_editing = false

  <li>
    <div>
      <TalkText talk={talk}/>
      <TranscriptLink talk={talk} class="transcript"/>
    </div>
    if may_edit {
      <button class="ghost icon small" aria-label="Edit {talk.title}" on.click={@is_editing = true}>
        <Icon name={icons.pencil}/>
      </button>
    }
    if @is_editing {
      <EditTalkDialog talk={talk} on.close={@is_editing = false}/>
    }
  </li>
}
