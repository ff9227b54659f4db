// What a screening should replay, and how much good each one that's listed would do.
import server/backend { Now, Staff }
import ./access
import ./coverage { Coverage }
import ./irish_time
import ./programme { Talk, Topic }
import ./record { Record }
import ./screening { Screening }
import ./screenings { ListedScreening }
import ./state { State }

pub data Forecast { would_catch_up: Int, ends_too_late: Bool }

// A screening that has begun has no forecast.
pub data PlannedScreening { listed: ListedScreening, forecast: Forecast? }

// `suggested` has the ids of the talks that a new screening starts with.
pub data Plan { behind: Int, suggested: List<Text>, screenings: List<PlannedScreening> }

export query plan(staff: Staff, db: State, now: Now, topic_id: Text) -> Plan {
  (topic, talks, local_now) = (db.topic(topic_id), db.talks_on(topic_id), irish_time.at(now))

  // This keeps the record of each member who is behind, and what they've missed.
  found = access.map_records(db, staff, (_, take saved) => {
    assessed = coverage.assess(topic, talks, saved, local_now)
    if assessed.standing.is_behind() { some((saved, assessed)) } else { none }
  })

  var behind = List<Record>(), gaps = List<Coverage>()
  for member in take found {
    (saved, assessed) = take member else continue
    behind.push(saved)
    gaps.push(assessed)
  }

  planned = db.screenings_on(topic_id).sorted_by(it => it.starts).map(it => {
    listed = screenings.listing(db, it)
    if it.starts <= local_now { return PlannedScreening { listed, forecast: none } }
    would_catch_up = behind.count(saved => {
      not coverage.assess(topic, talks, after_watching(saved, it), local_now).standing.is_behind()
    })

    ends_too_late = listed.replays.any(replay => topic.discussion < replay.ends())
    PlannedScreening { listed, forecast: Forecast { would_catch_up, ends_too_late } }
  })

  Plan { behind: behind.size, suggested: most_missed_first(topic, gaps), screenings: planned }
}

fn after_watching(take saved: Record, shown: Screening) -> Record {
  for talk_id in shown.talk_ids { saved.watching.replays.add((shown.id, talk_id)) }
  saved
}

// All who have missed a viewpoint are offered the same talk. The sort keeps ties in their order.
fn most_missed_first(topic: Topic, members: [Coverage]) -> List<Text> {
  var gaps = List<(Text, Int)>()
  for index in 0..topic.viewpoints.size {
    missed = members.map(member => member.hearings[index]).filter(it => it is :missed(_))
    if missed.first() is some(:missed(offered)) { gaps.push((offered.id, missed.size)) }
  }

  gaps.sorted_by(((_, count)) => -count).map(((talk_id, _)) => talk_id)
}
