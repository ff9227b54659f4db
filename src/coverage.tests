import ../share/clock { at }
import ./programme { WebAddress }
import ./record { Mark }

fn talk(id: Str, viewpoint_id: Int, minutes: Int, starts: Str = "2027-02-27 10:00") -> Talk {
  Talk {
    id,
    topic_id: "peat",
    viewpoint_id,
    title: "A talk",
    speaker: "Dr Walsh",
    starts: at(starts),
    minutes,
  }
}

// Assesses a topic with three viewpoints, at nine in the morning on 1 March.
fn assessed(
  talks: [Talk],
  present: [Str] = [],
  absent: [Str] = [],
  has_read: [Str] = [],
) -> Coverage {
  var record = Record {}
  for id in present {
    record.attendance.marks[id] = Mark { presence: :present, marked_by: "fay" }
  }

  for id in absent {
    record.attendance.marks[id] = Mark { presence: :absent, marked_by: "fay" }
  }

  for id in has_read { record.reading.talk_ids.add(id) }
  viewpoints = [1, 2, 3].map(id => Viewpoint { id, name: "View {id}" })
  topic = Topic {
    id: "peat",
    title: "Peat",
    question: "",
    discussion: at("2027-03-06 14:00"),
    viewpoints,
  }

  assess(topic, talks, record, at("2027-03-01 09:00"))
}

test "a member's standing goes by viewpoints, and not by the number of talks" {
  talks = [
    talk("a1", 1, 20), talk("a2", 1, 10), talk("a3", 1, 15), talk("b", 2, 20), talk("c", 3, 20),
  ]
  expect assessed(talks).standing is :no_side
  expect assessed(talks, present: ["a1", "a2", "a3"]).standing is :one_side
  expect assessed(talks, present: ["a1"], absent: ["c"], has_read: ["b"]).standing is :some_sides
  expect assessed(talks, present: ["a1"], absent: ["b", "c"], has_read: ["b", "c"]).standing
    is :caught_up
}

test "a viewpoint that hasn't been presented isn't missed, but isn't heard either" {
  (later, next) = (talk("later", 2, 5, "2027-03-06 10:00"), talk("next", 2, 30, "2027-03-01 09:01"))
  given = talk("a", 1, 20)
  expect assessed([given, later, next], present: ["a"])
    == Coverage { standing: :waiting, hearings: [:heard(given), :to_come(next), :no_talk] }
  expect assessed([]).standing is :waiting
}

test "the talk that's offered is the shortest that has ended, and a tie goes to the first listed" {
  talks = [
    talk("long", 1, 40),
    talk("shortest but not yet given", 1, 5, "2099-01-01 10:00"),
    talk("just ended", 1, 12, "2027-03-01 08:48"),
    talk("tied", 1, 12),
    talk("other side", 2, 8),
    talk("a minute to go", 1, 10, "2027-03-01 08:51"),
  ]
  expect assessed(talks).hearings == [:missed(talks[2]), :missed(talks[4]), :no_talk]
  expect assessed(talks.reversed()) == assessed(talks)
}

test "the alternative is the first listed of the shortest whose links the page can show" {
  (good, bad) = ("https://assembly.example/a", "https://reader:secret@assembly.example/a")
  talks = [
    Talk { ..talk("offered", 1, 5), transcript: each(none, some(WebAddress(bad))) },
    Talk { ..talk("bad link", 1, 10), transcript: bad },
    Talk { ..talk("second", 1, 20), transcript: good },
    Talk { ..talk("first", 1, 20), transcript: good },
  ]
  gap = assessed(talks).hearings[0]
  expect gap.linked_alternative(talks, at("2027-03-01 09:00"))?.id == "first"
}

test "a talk on another topic doesn't count, even if its viewpoint has the same id" {
  elsewhere = Talk { ..talk("a", 1, 20), topic_id: "rivers" }
  expect assessed([elsewhere], present: ["a"]).hearings[0] is :no_talk
}

test "a talk that's under way is still to come, ahead of one that hasn't begun" {
  talks = [talk("next", 1, 5, "2027-03-01 09:01"), talk("under way", 1, 30, "2027-03-01 08:31")]
  expect assessed(talks)
    == Coverage { standing: :waiting, hearings: [:to_come(talks[1]), :no_talk, :no_talk] }
  expect assessed(talks, present: ["under way"]).hearings[0] == :heard(talks[1])
}

test "a talk ends by the clock, past midnight and on the night that the clocks go forward" {
  (starts, minutes, last_minute, ends) = each(
    ("2027-02-28 23:50", 20, "2027-03-01 00:09", "2027-03-01 00:10"),
    ("2027-12-31 10:00", 1_440, "2028-01-01 09:59", "2028-01-01 10:00"),
    ("2027-03-28 00:30", 120, "2027-03-28 02:29", "2027-03-28 02:30"),
  )
  given = talk("a", 1, minutes, starts)
  expect not given.has_ended(at(last_minute)) and given.has_ended(at(ends))
}

expect not talk("a", 1, 1_440, "9999-12-31 23:59").has_ended(at("2027-03-01 09:00"))
