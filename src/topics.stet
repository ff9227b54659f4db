// Listing the topics, and the secretariat's changes to them.
import calls { Edit, Seen }
import unicode
import server/backend { Staff, Tx, User }
import ./programme { Topic, TopicDetails, Viewpoint }
import ./state { State }

export query list(_: User, db: State) -> List<Topic> { db.topics_in_order() }

export mutation add(_: Staff, edit db: State, edit tx: Tx, details: TopicDetails) -> Text {
  id = tx.new_id()
  save(edit db, id, details)
  id
}

export mutation update(
  _: Staff,
  edit db: State,
  id: Text,
  change: Edit<TopicDetails>,
) -> TopicDetails {
  details = change.over(db.topic(id).details())
  save(edit db, id, details)
  details
}

export mutation delete(_: Staff, edit db: State, id: Text, seen: Seen<TopicDetails>) {
  seen.check_unchanged(db.topic(id).details())
  if not db.talks_on(id).is_empty() {
    fail calls.invalid("This topic still has talks. Move or delete them first.")
  }

  db.topics.remove(id)
  db.reminded.remove(id)
  _ = db.refused.remove_range(:under(id))
}

fn save(edit db: State, id: Str, details: TopicDetails) {
  TopicDetails { title, question, discussion, viewpoints } = details
  check_distinct(viewpoints)
  topic = Topic { id, title, question, discussion, viewpoints }
  if db.talks_on(id).first_where(talk => not topic.lists(talk.viewpoint_id)) is some(talk) {
    fail calls.invalid(
      "“{talk.title}” presents a viewpoint that you've removed. Move or delete that talk first."
    )
  }

  db.topics.put(id, topic)
}

// If a viewpoint were listed twice, a member would have to hear it twice.
fn check_distinct(viewpoints: [Viewpoint]) {
  var ids = Set<Int>(), names = Set<Text>()
  for viewpoint in viewpoints {
    name = unicode.name_key(viewpoint.name)
    if ids.has(viewpoint.id) or names.has(name) {
      fail calls.invalid("“{viewpoint.name}” is listed twice.")
    }

    ids.add(viewpoint.id)
    names.add(name)
  }
}
