// Who still has to catch up before each discussion. Only the secretariat sees this.
import time
import server/backend { Now, Staff }
import ../share/clock { ClockTime }
import ./access
import ./coverage { Coverage, Hearing, Standing }
import ./irish_time
import ./person { Person }
import ./programme { Talk, Topic }
import ./record { Record }
import ./saved_coverage
import ./state { State }

pub data MemberCoverage {
  key id: Text,
  name: Text,
  table_number: Int?,
  coverage: Coverage,
  is_reminder_refused: Bool,
}

// A talk that has begun, and how many members have no mark for it, though they may have been there.
pub data OpenRegister { talk: Talk, unmarked: Int }

// `days_to_go` is 0 on the day of the discussion, and negative after it. `unpresented` names the
// viewpoints that have no talk that ends by the discussion's start.
pub data Discussion {
  topic: Topic,
  days_to_go: Int,
  members: List<MemberCoverage>,
  open_registers: List<OpenRegister>,
  unpresented: List<Text>,
  last_reminded: ClockTime?,
}

pub data Summary {
  topic: Topic,
  days_to_go: Int,
  standings: List<Standing>,
  has_open_registers: Bool,
  unpresented: List<Text>,
}

export query discussion(staff: Staff, db: State, now: Now, topic_id: Text) -> Discussion {
  claim if succeeds {
    db.topics.row(topic_id) == result.topic
      and result.members.map(member => member.id) == db.serving_members().map(member => member.id)
      and every member in result.members {
        member.coverage == saved_coverage.of(db, result.topic, member.id, irish_time.at(now))
      }
  }

  assess_all(db, db.topic(topic_id), records(db, staff), irish_time.at(now))
}

spec fn saved_standings(db: State, topic: Topic, now: ClockTime) -> [Standing] {
  db.serving_members().map(member => saved_coverage.of(db, topic, member.id, now).standing)
}

export query summaries(staff: Staff, db: State, now: Now) -> List<Summary> {
  claim if succeeds { result.map(summary => summary.topic) == db.topics_in_order() }
  claim if succeeds {
    every summary in result {
      summary.standings == saved_standings(db, summary.topic, irish_time.at(now))
    }
  }

  (everyone, local_now) = (records(db, staff), irish_time.at(now))
  db.topics_in_order().map(topic => {
    Discussion { days_to_go, members, open_registers, unpresented, .. } =
      assess_all(db, topic, everyone, local_now)
    standings = members.map(member => member.coverage.standing)
    prove standings == saved_standings(db, topic, local_now)
    Summary {
      topic,
      days_to_go,
      standings,
      has_open_registers: not open_registers.is_empty(),
      unpresented,
    }
  })
}

fn unpresented_viewpoints(topic: Topic, talks: [Talk]) -> List<Text> {
  claim result
    == topic.viewpoints
      .filter(viewpoint => every talk in talks {
        talk.viewpoint_id != viewpoint.id or not talk.has_ended(topic.discussion)
      })
      .map(viewpoint => Text(viewpoint.name))

  // The harm: nobody is warned, yet as the discussion starts a member is still waiting for a side.
  claim if result.is_empty() and every talk in talks { talk.topic_id == topic.id } {
    every saved: Record {
      coverage.assess(topic, talks, saved, topic.discussion).standing is not :waiting
    }
  }

  in_time = talks.filter(talk => talk.has_ended(topic.discussion))
  topic.viewpoints
    .filter(viewpoint => not in_time.any(talk => talk.viewpoint_id == viewpoint.id))
    .map(viewpoint => Text(viewpoint.name))
}

fn records(db: State, staff: Staff) -> List<(Person, Record)> {
  claim if succeeds {
    identical(result, db.serving_members().map(member => (member, db.saved_record(member.id))))
  }

  access.map_records(db, staff, (member, take saved) => (copy member, saved))
}

fn assess_all(db: State, topic: Topic, everyone: [(Person, Record)], now: ClockTime) -> Discussion {
  proved require every (member, saved) in everyone { identical(saved, db.saved_record(member.id)) }
  claim result.topic == topic and result.members.size == everyone.size
  claim every i in 0..everyone.size {
    result.members[i].id == everyone[i].0.id
      and result.members[i].coverage == saved_coverage.of(db, topic, everyone[i].0.id, now)
  }

  talks = db.talks_on(topic.id)
  members = everyone.map(((member, saved)) => MemberCoverage {
    id: member.id,
    name: member.name,
    table_number: member.table_number,
    coverage: coverage.assess(topic, talks, saved, now),
    is_reminder_refused: db.refused.has((topic.id, member.id)),
  })

  registers = talks.filter(talk => talk.starts <= now).map(talk => OpenRegister {
    talk,
    unmarked: everyone.count(((member, saved)) => member.is_still_to_mark(talk, saved.attendance)),
  })

  Discussion {
    topic,
    days_to_go: time.days_between(now.day, topic.discussion.day),
    members,
    open_registers: registers.filter(register => register.unmarked > 0),
    unpresented: unpresented_viewpoints(topic, talks),
    last_reminded: db.reminded.get(topic.id).map(moment => irish_time.at(moment)),
  }
}
