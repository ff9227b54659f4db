// The topics, each with its viewpoints.
import ../../src/programme { Topic }
import ../../src/topics
import ./layout { Shell }

view ProgrammeScreen() at "/programme" in Shell {
  live all_topics = await Server.topics.list()

  <title>"Programme"</title>
  <header>
    <hgroup>
      <h1>"Programme"</h1>
      <p>"Every topic, and who speaks for each viewpoint. Times are Irish time."</p>
    </hgroup>
  </header>
  if @all_topics.is_empty() { <p class="empty">"No topics have been listed yet."</p> }
  for topic in @all_topics { <TopicCard topic={topic}/> }
}

view TopicCard(topic: Topic) {
  <article class="card stack topic">
    <header>
      <hgroup>
        <h2>{topic.title}</h2>
        <p>"Discussion: {topic.discussion.in_words()}"</p>
      </hgroup>
    </header>
    <div class="viewpoints">
      for viewpoint in topic.viewpoints {
        <div class="viewpoint"><h3>{viewpoint.name}</h3></div>
      }
    </div>
  </article>
}
