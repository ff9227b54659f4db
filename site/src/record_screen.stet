// A member's record, as they see it and as the secretariat does.
import icons { Icon }
import ../../src/catching_up { TopicRecord }
import ../../src/programme { Talk }
import ./layout { BackLink, Shell }
import ./seating { table_name }
import ./topic_record { TopicRecordCard }

view MyRecordScreen() at "/record" in Shell {
  live mine = await Server.catching_up.mine()

  <title>"My record"</title>
  <div class="summary">
    <p class="who">"{@mine.name} · {table_name(@mine.table_number)}"</p>
    <Headline ahead={@mine.topics.filter(it => it.days_to_go >= 0)}/>
  </div>
  <TopicRecords topics={@mine.topics} is_mine={true}/>
  <p class="muted row privacy">
    <Icon name={icons.lock}/>
    <span>
      "Only you and the secretariat can see this page. If your attendance is wrong, tell your table's facilitator. A correction never removes what you've ticked."
    </span>
  </p>
}

view MemberRecordScreen(id: Text) at "/people/{id}" in Shell {
  live theirs = await Server.catching_up.of_member(id)

  <title>{@theirs.name}</title>
  <header>
    <hgroup>
      <BackLink href="/people">"People"</BackLink>
      <h1>{@theirs.name}</h1>
      <p>"{table_name(@theirs.table_number)} · Only they can tick off their reading."</p>
    </hgroup>
  </header>
  <TopicRecords topics={@theirs.topics} is_mine={false}/>
}

fn talks_to_read(topics: [TopicRecord]) -> List<Talk> {
  topics.flat_map(topic => topic.viewpoints.filter_map(it => if it.hearing is :missed(talk) {
    some(copy talk)
  } else {
    none
  }))
}

view Headline(ahead: List<TopicRecord>) {
  to_read = talks_to_read(ahead)

  if not to_read.is_empty() {
    <h1>"You have {to_read.size.with_noun("viewpoint", "viewpoints")} to catch up on"</h1>
    <p>
      "That's {to_read.sum(talk => talk.minutes).with_noun("minute", "minutes")} of talks in all, for the discussions ahead."
    </p>
    <div class="row jumps">
      for index, it in ahead if it.standing.is_behind() key it.topic.id {
        <a href="#ahead-{index}">{it.topic.title}<Icon name={icons.arrow_down}/></a>
      }
    </div>
  } else if ahead.is_empty() {
    <h1>"No discussions are coming up"</h1>
    <p>"When the secretariat lists the next topic, it will be here."</p>
  } else if ahead.all(it => it.standing is :caught_up) {
    <h1>"You're ready for the discussions ahead"</h1>
    <p>"You've heard every side of each one."</p>
  } else {
    <h1>"Nothing to read for now"</h1>
    <p>
      "For the discussions ahead, the only viewpoints that you haven't heard are still to be presented."
    </p>
  }
}

view TopicRecords(topics: List<TopicRecord>, is_mine: Bool) {
  for index, it in topics.filter(topic => topic.days_to_go >= 0) key it.topic.id {
    <TopicRecordCard id="ahead-{index}" shown={it} is_mine={is_mine}/>
  }

  discussed = topics.filter(it => it.days_to_go < 0).reversed()

  if not discussed.is_empty() {
    <h2>"Already discussed"</h2>
    for it in discussed key it.topic.id { <TopicRecordCard shown={it} is_mine={is_mine}/> }
  }
}
