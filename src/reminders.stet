// Picks who is reminded of a topic: each member who is behind on it, and has accepted their
// invitation. letter.stet words each reminder, and outbox.stet sends it.
import calls
import server/backend { After, Staff, Tx }
import ../share/clock { ClockTime }
import ./access
import ./account_mail
import ./coverage { Coverage }
import ./irish_time
import ./outbox { address_of, queue }
import ./person { Person }
import ./programme { Topic }
import ./saved_coverage
import ./state { State, database }

// This stops two of the secretariat from both sending the same reminders.
const least_gap = 1h

// The ids of those who can't be emailed. A query that's given the saved data can't see accounts, so
// this isn't part of `board.discussion`.
export query unreachable(_: Staff) -> List<Text> {
  database.members().list().items.filter(it => address_of(it) is none).map(it => it.id)
}

// Returns how many members will be emailed.
export mutation send(_: Staff, topic_id: Text) -> After<Mailing, Int> {
  _ = account_mail.check_can_send()
  After(Mailing { topic_id })
}

data Mailing { topic_id: Text }

Mailing is backend.Change {
  fn save(self, staff: Staff, edit db: State, edit tx: Tx) -> Int {
    claim before queue(_, topic_id, member) {
      topic_id == @topic_id
        and (old db).serving_members().has(member)
        and has_accepted(old tx, member.id)
        and is_behind(
          saved_coverage.of(old db, (old db).topic(@topic_id), member.id, irish_time.at(old tx.now))
        )
    }

    claim if succeeds {
      every member in (old db).serving_members() {
        if has_accepted(old tx, member.id)
            and is_behind(
              saved_coverage.of(
                old db,
                (old db).topic(@topic_id),
                member.id,
                irish_time.at(old tx.now),
              )
            ) {
          queue(member: member) called
        }
      }
    }

    claim if succeeds { result == queue.calls.size }

    topic = db.topic(@topic_id)
    check_is_due(db, topic, tx.now)
    behind = members_behind(db, staff, topic, irish_time.at(tx.now))
    if behind.is_empty() { fail calls.invalid("Nobody needs a reminder now.") }
    reachable = behind.filter(member => address_of(tx.members.get(member.id)) is not none)
    if reachable.is_empty() {
      fail calls.invalid(
        "Nobody who is behind has accepted their invitation, so none of them can be emailed."
      )
    }

    // Nobody needs two, if last time's is still waiting.
    outbox.drop_waiting(edit tx, @topic_id)
    for done, member in reachable {
      invariant every earlier in reachable[..done] { queue(member: earlier) called }

      queue(edit tx, @topic_id, member)
    }

    db.reminded.put(@topic_id, tx.now)
    _ = db.refused.remove_range(:under(@topic_id))
    reachable.size
  }
}

spec fn has_accepted(tx: Tx, member_id: Str) -> Bool {
  tx.members.get(member_id) is some(account) and not account.invited
}

// The claims' own wording of `Standing.is_behind`, so that a slip in that one is noticed.
pub spec fn is_behind(assessed: Coverage) -> Bool {
  assessed.standing is :one_side | :no_side | :some_sides
}

fn members_behind(db: State, staff: Staff, topic: Topic, now: ClockTime) -> List<Person> {
  claim if succeeds {
    result == db.serving_members()
      .filter(member => is_behind(saved_coverage.of(db, topic, member.id, now)))
  }

  talks = db.talks_on(topic.id)
  everyone = access.map_records(db, staff, (member, take saved) => {
    (copy member, coverage.assess(topic, talks, saved, now).standing)
  })

  var behind = List<Person>()
  for done, (member, standing) in everyone {
    invariant behind == db.serving_members()[..done]
      .filter(it => is_behind(saved_coverage.of(db, topic, it.id, now)))

    if standing.is_behind() { behind.push(member) }
  }

  behind
}

fn check_is_due(db: State, topic: Topic, now: Moment) {
  if topic.discussion.day < irish_time.at(now).day {
    fail calls.invalid("That topic has already been discussed.")
  }

  if db.reminded.get(topic.id) is some(last) and now - last < least_gap {
    fail calls.invalid(
      "Reminders went out at {irish_time.at(last).hour_and_minute()}. Leave an hour before sending more."
    )
  }
}
