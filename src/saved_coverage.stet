// Where a member stands, going by what's saved. The member's record, the board and the reminders
// each claim to give this answer, so they can't disagree.
import ../share/clock { ClockTime }
import ./coverage { Coverage, presents }
import ./programme { Topic }
import ./state { State }

pub spec fn of(db: State, topic: Topic, member_id: Str, now: ClockTime) -> Coverage {
  coverage.assess(topic, db.talks_on(topic.id), db.saved_record(member_id), now)
}

// The brief's rule, in terms of every talk that's saved.
pub proof fn follows_the_brief(db: State, topic: Topic, member_id: Str, now: ClockTime) {
  require db.talks_on(topic.id) returns _

  claim (of(db, topic, member_id, now).standing is :caught_up)
    == (every viewpoint in topic.viewpoints {
      any _, talk in db.talks.contents() {
        presents(talk, topic, viewpoint) and db.saved_record(member_id).has_heard(talk.id)
      }
    })
}

// The harm: a member is sent to a talk that won't fill their gap, or when a shorter one would.
pub proof fn offers_the_shortest(
  db: State,
  topic: Topic,
  member_id: Str,
  now: ClockTime,
  index: Size,
) {
  require db.talks_on(topic.id) returns _
  require index < topic.viewpoints.size

  claim if of(db, topic, member_id, now).hearings[index] is :missed(offered) {
    presents(offered, topic, topic.viewpoints[index]) and every _, talk in db.talks.contents() {
      if presents(talk, topic, topic.viewpoints[index]) and talk.has_ended(now) {
        offered.minutes <= talk.minutes
      }
    }
  }
}
