// Who still has to catch up before each discussion. Only the secretariat sees this.
import time
import server/backend { Now, Staff, User }
import ../share/clock { ClockTime }
import ./access
import ./coverage { Coverage, Hearing, Standing }
import ./irish_time
import ./person { Person }
import ./programme { Talk, Topic }
import ./record { Record }
import ./state { State }

pub data MemberCoverage { key id: Text, name: Text, table_number: Int?, coverage: Coverage }

// A talk that has begun, and how many members have no mark for it. They may have been there.
pub data OpenRegister { talk: Talk, unmarked: Int }

// `days_to_go` is 0 on the day of the discussion, and negative after it.
pub data Discussion {
  topic: Topic,
  days_to_go: Int,
  members: List<MemberCoverage>,
  open_registers: List<OpenRegister>,
  last_reminded: ClockTime?,
}

// `unpresented` names the viewpoints that have no talk before the discussion.
pub data Summary {
  topic: Topic,
  days_to_go: Int,
  standings: List<Standing>,
  has_open_registers: Bool,
  unpresented: List<Text>,
}

export query discussion(staff: Staff, db: State, now: Now, topic_id: Text) -> Discussion {
  assess_all(db, db.topic(topic_id), records(db, staff), irish_time.at(now))
}

export query summaries(staff: Staff, db: State, now: Now) -> List<Summary> {
  (everyone, local_now) = (records(db, staff), irish_time.at(now))
  db.topics_in_order().map(topic => {
    Discussion { days_to_go, members, open_registers, .. } =
      assess_all(db, topic, everyone, local_now)
    standings = members.map(member => member.coverage.standing)
    Summary {
      topic,
      days_to_go,
      standings,
      has_open_registers: not open_registers.is_empty(),
      unpresented: unpresented(topic, db.talks_on(topic.id)),
    }
  })
}

fn unpresented(topic: Topic, talks: [Talk]) -> List<Text> {
  in_time = talks.filter(talk => talk.starts < topic.discussion)
  topic.viewpoints
    .filter(viewpoint => not in_time.any(talk => talk.viewpoint_id == viewpoint.id))
    .map(viewpoint => Text(viewpoint.name))
}

fn records(db: State, staff: Staff) -> List<(Person, Record)> {
  user = User.of_staff(staff)
  db.serving_members().map(member => (copy member, access.whole_record(db, user, member.id)))
}

fn assess_all(db: State, topic: Topic, everyone: [(Person, Record)], now: ClockTime) -> Discussion {
  talks = db.talks_on(topic.id)
  members = everyone.map(((member, saved)) => MemberCoverage {
    id: member.id,
    name: member.name,
    table_number: member.table_number,
    coverage: coverage.assess(topic, talks, saved, now),
  })

  registers = talks.filter(talk => talk.starts <= now).map(talk => OpenRegister {
    talk,
    unmarked: everyone.count(((_, saved)) => saved.attendance.presence(talk.id) is none),
  })

  Discussion {
    topic,
    days_to_go: time.days_between(now.day, topic.discussion.day),
    members,
    open_registers: registers.filter(register => register.unmarked > 0),
    last_reminded: db.reminded.get(topic.id).map(moment => irish_time.at(moment)),
  }
}
