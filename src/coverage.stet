// Works out which of a topic's viewpoints a member has heard, and how to fill each gap. Every
// screen and reminder gets its answer from `assess`.
import ../share/clock { ClockTime }
import ./programme { Talk, Topic, Viewpoint }
import ./record { Record }
import ./screening { Replay }

// Where a member stands on one viewpoint.
pub type Hearing =
  | heard(Talk)    // They attended, watched or read this talk.
  | missed(Talk)   // This is the shortest that they could read now.
  | to_come(Talk)  // None has ended yet, and this is the next. It may be under way.
  | no_talk

// Whether this viewpoint has been missed, and the talk presents it.
pub fn Hearing.is_gap_for(self, talk: Talk) -> Bool {
  self is :missed(offered)
    and talk.topic_id == offered.topic_id
    and talk.viewpoint_id == offered.viewpoint_id
}

spec fn can_be_opened_for(offered: Talk, talk: Talk, now: ClockTime) -> Bool {
  (talk.topic_id, talk.viewpoint_id) == (offered.topic_id, offered.viewpoint_id)
    and talk.has_ended(now)
    and talk.transcript is some(link)
    and safe_href(link) is not none
}

// If the talk that's offered for this gap has no link, the shortest that has. A tie goes to the
// first listed.
pub fn Hearing.linked_alternative(self, talks: [Talk], now: ClockTime) -> Talk? {
  claim if result is some(linked) {
    self is :missed(offered)
      and not offered.has_link()
      and talks.has(linked)
      and can_be_opened_for(offered, linked, now)
      and every other in talks {
        if can_be_opened_for(offered, other, now) {
          linked.minutes < other.minutes
            or (linked.minutes == other.minutes and linked.id <= other.id)
        }
      }
  }

  // The harm: a member is given nothing to open, though there's a transcript that would do.
  claim if self is :missed(offered)
      and any talk in talks { can_be_opened_for(offered, talk, now) } {
    (result else offered).transcript is some(link) and safe_href(link) is not none
  }

  :missed(shortest) = self else return none
  if shortest.has_link() { return none }
  with_links = talks.filter(talk => @is_gap_for(talk) and talk.has_ended(now) and talk.has_link())
  with_links.min_by(talk => (talk.minutes, talk.id[..]))
}

spec fn is_a_chance(gap: Hearing, replay: Replay, now: ClockTime) -> Bool {
  gap is :missed(offered)
    and (replay.talk.topic_id, replay.talk.viewpoint_id) == (offered.topic_id, offered.viewpoint_id)
    and not (replay.starts <= now)
}

// The next chance to fill this gap at a screening. A tie goes to the one that was listed first,
// which has the lowest id.
pub fn Hearing.next_replay(self, replays: [Replay], now: ClockTime) -> Replay? {
  claim if result is some(next) { replays.has(next) and is_a_chance(self, next, now) }
  claim every other in replays {
    if is_a_chance(self, other, now) {
      result is some(next)
        and (next.starts < other.starts
          or (next.starts == other.starts and next.screening_id <= other.screening_id))
    }
  }

  to_come = replays.filter(replay => @is_gap_for(replay.talk) and now < replay.starts)
  to_come.min_by(replay => (replay.starts, replay.screening_id[..]))
}

// Where a member stands on a topic, from the most worrying to the least. Someone who is waiting has
// missed no viewpoint, but one is still to be presented.
pub type Standing = one_side | no_side | some_sides | waiting | caught_up

// Whether there's a viewpoint that they've missed, and could read now.
pub table Standing.is_behind(self) -> Bool {
  :one_side or :no_side or :some_sides => true
  :waiting or :caught_up               => false
}

// `hearings` has an item for each of the topic's viewpoints, in the same order.
pub data Coverage { standing: Standing, hearings: List<Hearing> }

// Whether they've missed the viewpoint that the talk presents.
pub fn Coverage.has_gap_for(self, talk: Talk) -> Bool { @hearings.any(it => it.is_gap_for(talk)) }

// Whether the talk's own register flags them, which it does only while they can still hear it.
pub fn Coverage.needs(self, talk: Talk, now: ClockTime) -> Bool {
  not talk.has_ended(now) and @has_gap_for(talk)
}

pub spec fn presents(talk: Talk, topic: Topic, viewpoint: Viewpoint) -> Bool {
  talk.topic_id == topic.id and talk.viewpoint_id == viewpoint.id
}

spec fn has_heard_from(topic: Topic, viewpoint: Viewpoint, talks: [Talk], record: Record) -> Bool {
  any talk in talks {
    presents(talk, topic, viewpoint) and record.has_heard(talk.id)
  }
}

pub fn assess(topic: Topic, talks: [Talk], record: Record, now: ClockTime) -> Coverage {
  // The brief's rule, in both directions.
  claim (result.standing is :caught_up)
    == (every viewpoint in topic.viewpoints { has_heard_from(topic, viewpoint, talks, record) })

  // The harm: someone who has heard nothing is told that they're ready.
  claim if result.standing is :caught_up {
    any talk in talks { record.has_heard(talk.id) }
  }

  claim result.hearings
    == topic.viewpoints.map(viewpoint => hearing(topic, viewpoint, talks, record, now))
  claim result.standing == standing(result.hearings)

  hearings = topic.viewpoints.map(viewpoint => hearing(topic, viewpoint, talks, record, now))
  Coverage { standing: standing(hearings), hearings }
}

fn hearing(
  topic: Topic,
  viewpoint: Viewpoint,
  talks: [Talk],
  record: Record,
  now: ClockTime,
) -> Hearing {
  claim (result is :heard(_)) == has_heard_from(topic, viewpoint, talks, record)
  claim if result is :heard(talk) {
    talks.has(talk) and presents(talk, topic, viewpoint) and record.has_heard(talk.id)
  }

  // What's offered would fill the gap, can be read now, and is the shortest such talk. A tie goes
  // to the first listed, which has the lowest id.
  claim if result is :missed(offered) {
    talks.has(offered)
      and presents(offered, topic, viewpoint)
      and offered.has_ended(now)
      and every talk in talks {
        if presents(talk, topic, viewpoint) and talk.has_ended(now) {
          offered.minutes < talk.minutes
            or (offered.minutes == talk.minutes and offered.id <= talk.id)
        }
      }
  }

  // The harm: someone is told to wait, when there's a talk that they could be reading.
  claim if result is :to_come(_) | :no_talk {
    every talk in talks {
      if presents(talk, topic, viewpoint) { not talk.has_ended(now) }
    }
  }

  claim if result is :to_come(next) {
    talks.has(next) and presents(next, topic, viewpoint) and every talk in talks {
      if presents(talk, topic, viewpoint) { next.starts <= talk.starts }
    }
  }

  claim (result is :no_talk) == (every talk in talks { not presents(talk, topic, viewpoint) })

  its_talks = talks.filter(talk => talk.topic_id == topic.id and talk.viewpoint_id == viewpoint.id)
  if its_talks.first_where(talk => record.has_heard(talk.id)) is some(talk) { return :heard(talk) }

  given = its_talks.filter(talk => talk.has_ended(now))
  if given.min_by(talk => (talk.minutes, talk.id[..])) is some(shortest) {
    return :missed(shortest)
  }

  if its_talks.min_by(talk => talk.starts) is some(next) { :to_come(next) } else { :no_talk }
}

fn standing(hearings: [Hearing]) -> Standing {
  claim (result is :one_side)
    == (hearings.count(it => it is :heard(_)) == 1 and hearings.any(it => it is :missed(_)))
  claim (result is :no_side)
    == (not hearings.any(it => it is :heard(_)) and hearings.any(it => it is :missed(_)))
  claim (result is :waiting | :caught_up) == not hearings.any(it => it is :missed(_))

  if hearings.all(it => it is :heard(_)) { return :caught_up }
  if not hearings.any(it => it is :missed(_)) { return :waiting }
  match hearings.count(it => it is :heard(_)) {
    0 => :no_side
    1 => :one_side
    else => :some_sides
  }
}

// Whatever a member's attendance is corrected to, they stay caught up on what they've read.
pub proof fn reading_is_enough(topic: Topic, talks: [Talk], record: Record, now: ClockTime) {
  require every viewpoint in topic.viewpoints {
    any talk in talks {
      presents(talk, topic, viewpoint) and record.reading.talk_ids.has(talk.id)
    }
  }

  claim assess(topic, talks, record, now).standing is :caught_up
}

// The rule for a flag: the talk hasn't ended, another on its viewpoint has, and they've heard none.
pub proof fn needs_what_was_missed(
  topic: Topic,
  talks: [Talk],
  record: Record,
  talk: Talk,
  now: ClockTime,
) {
  claim assess(topic, talks, record, now).needs(talk, now)
    == (not talk.has_ended(now) and any viewpoint in topic.viewpoints {
      presents(talk, topic, viewpoint)
        and not has_heard_from(topic, viewpoint, talks, record)
        and any given in talks { presents(given, topic, viewpoint) and given.has_ended(now) }
    })
}

// Leaving out their reading and replays can only add to a member's flags.
pub proof fn attendance_alone_misses_nobody(
  topic: Topic,
  talks: [Talk],
  record: Record,
  talk: Talk,
  now: ClockTime,
) {
  claim if assess(topic, talks, record, now).needs(talk, now) {
    assess(topic, talks, Record { attendance: record.attendance }, now).needs(talk, now)
  }

  needs_what_was_missed(topic, talks, record, talk, now)
  needs_what_was_missed(topic, talks, Record { attendance: record.attendance }, talk, now)
}
