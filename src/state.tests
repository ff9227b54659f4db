// These tests break each rule on purpose. The mutations never do, so nothing else would notice if a
// rule were weakened or removed.
import time
import ../share/clock { at }
import ./programme { Viewpoint }

fn sample_topic() -> Topic {
  Topic {
    id: "peat",
    title: "Peat",
    question: "",
    discussion: at("2027-03-06 14:00"),
    viewpoints: [Viewpoint { id: 1, name: "For" }, Viewpoint { id: 2, name: "Against" }],
  }
}

fn sample_talk() -> Talk {
  Talk {
    id: "bogs",
    topic_id: "peat",
    viewpoint_id: 1,
    title: "Bogs",
    speaker: "Dr Walsh",
    starts: at("2027-02-27 10:00"),
    minutes: 20,
  }
}

// At nine, the first replay has begun and the second hasn't.
fn sample_screening() -> Screening {
  Screening {
    id: "morning",
    topic_id: "peat",
    starts: at("2027-03-01 08:41"),
    place: "Room 2",
    talk_ids: ["first", "second"],
  }
}

fn sample_state() -> State {
  var sample = State {}
  for (id, table_number) in [("ann", 1), ("bo", 1), ("cy", 2)] {
    sample.people.insert(id, Person { id, name: id, role: :member, table_number })
  }

  sample.people.insert("fay", Person {
    id: "fay",
    name: "fay",
    role: :facilitator,
    table_number: 1,
  })

  tick(edit sample, "cy", "bogs")
  sample.talks.insert("turf", Talk { ..sample_talk(), id: "turf" })
  mark_present(edit sample, "cy", "turf")
  mark_absent(edit sample, "bo", "aside")
  sample.talks.insert("aside", Talk { ..sample_talk(), id: "aside" })
  sample.topics.insert("peat", sample_topic())
  sample.talks.insert("bogs", sample_talk())
  sample.talks.insert("later", Talk {
    ..sample_talk(),
    id: "later",
    starts: at("2027-03-01 09:01"),
  })

  sample.talks.insert("under way", Talk {
    ..sample_talk(),
    id: "under way",
    starts: at("2027-03-01 08:41"),
  })

  for id in ["first", "second"] { sample.talks.insert(id, Talk { ..sample_talk(), id }) }
  sample.screenings.insert("morning", sample_screening())
  watch(edit sample, "cy", "first")
  sample
}

// Returns the name of the rule that stops this person from making the edit, if any does.
fn broken_rule(user_id: Str, role: Role, make_edit: fn(edit State)) -> Text? {
  (before, now) = (sample_state(), time.parse("2027-03-01T09:00:00Z") else panic("not a time"))
  var after = copy before, tx = saved_state.fake_tx(user_id, now, role.rank())
  make_edit(edit after)
  saved_state.run_rules(before, after, edit tx)
  tx.broken_rule.map(rule => "{rule.text()}")
}

test "only the secretariat changes the roll" {
  placed_at = at("2027-03-01 09:00")
  moved = Person { id: "ann", name: "Ann", role: :member, table_number: 2, placed_at }
  expect broken_rule("ann", each(Role.member, Role.facilitator), db => db.people.put("ann", moved))
    == "only the secretariat changes the roll"

  // This test's Ann has no account.
  expect broken_rule("sam", :secretariat, db => db.people.put("ann", moved))
    == "the roll agrees with each account"
}

test "the roll says when each member took their place" {
  ann = Person { id: "ann", name: "Ann", role: :member, table_number: 1 }
  wrong = each(
    Person { ..ann, table_number: 2 },
    Person { ..ann, table_number: none, placed_at: at("2027-03-01 08:59") },
    Person { ..ann, placed_at: at("2027-03-01 09:00") },
    Person { ..ann, id: "fay" },
  )
  expect broken_rule("sam", :secretariat, db => db.people.put(wrong.id, wrong))
    == "the roll says when each member took their place"
}

test "only the secretariat changes the programme" {
  renamed = Topic { ..sample_topic(), title: "Turf" }
  expect broken_rule("sam", :secretariat, db => db.topics.put("peat", renamed)) is none
  expect broken_rule(
    "ann",
    each(Role.member, Role.facilitator),
    db => db.topics.put("peat", renamed),
  ) == "only the secretariat changes the programme"
  expect broken_rule("ann", :facilitator, db => db.talks.remove("bogs"))
    == "only the secretariat changes the programme"
  expect broken_rule("ann", :facilitator, db => db.screenings.remove("morning"))
    == "only the secretariat changes the programme"
}

test "a talk can't lose its viewpoint" {
  stray = Talk { ..sample_talk(), viewpoint_id: 3 }
  expect broken_rule("sam", :secretariat, db => db.talks.put("bogs", stray))
    == "a talk presents one of its topic's viewpoints"
  expect broken_rule("sam", :secretariat, db => db.topics.remove("peat"))
    == "a viewpoint that has talks stays listed"
}

fn mark_present(edit db: State, member_id: Str, talk_id: Str, marked_by: Str = "fay") {
  var marked = Attendance {}
  marked.marks[talk_id] = Mark { presence: :present, marked_by }
  db.attendance.put(member_id, Private(member_id, marked))
}

fn mark_absent(edit db: State, member_id: Str, talk_id: Str) {
  var marked = Attendance {}
  marked.marks[talk_id] = Mark { presence: :absent, marked_by: "fay" }
  db.attendance.put(member_id, Private(member_id, marked))
}

fn clear_marks(edit db: State, member_id: Str) {
  db.attendance.put(member_id, Private(member_id, Attendance {}))
}

test "attendance is kept for everyone on the roll" {
  expect broken_rule("sam", :secretariat, db => db.attendance.remove("cy"))
    == "attendance is kept for everyone on the roll"
}

test "a change to the roll or the programme loses no marks" {
  (rule, member_id) = ("a change to the roll or the programme loses no marks", each("bo", "cy"))
  leaver = Person { id: member_id, name: "Gone", role: :member, has_left: true }
  expect broken_rule("sam", :secretariat, db => {
    db.people.put(member_id, leaver)
    clear_marks(edit db, member_id)
  }) == rule

  expect broken_rule("sam", :secretariat, db => {
    db.talks.remove("later")
    clear_marks(edit db, member_id)
  }) == rule

  // A correction may clear a mark, and Bo's absence goes with the talk that it's for.
  expect broken_rule("sam", :secretariat, db => clear_marks(edit db, member_id)) is none
  expect broken_rule("sam", :secretariat, db => {
    db.talks.remove("aside")
    clear_marks(edit db, "bo")
  }) is none
}

test "only their facilitator or the secretariat marks a member" {
  expect broken_rule("fay", :facilitator, db => mark_present(edit db, "ann", "bogs")) is none
  expect broken_rule(
    "sam",
    :secretariat,
    db => mark_present(edit db, "cy", "bogs", marked_by: "sam"),
  ) is none

  rule = "only their facilitator or the secretariat marks a member"
  expect broken_rule("fay", :facilitator, db => mark_present(edit db, each("cy", "fay"), "bogs"))
    == rule
  expect broken_rule(each("ann", "fay"), :member, db => mark_present(edit db, "ann", "bogs"))
    == rule
}

fn tick(edit db: State, member_id: Str, talk_id: Str) {
  db.reading.put(member_id, Private(member_id, Reading { talk_ids: Set.of([Text(talk_id)]) }))
}

test "only a member changes their own reading" {
  expect broken_rule("ann", :member, db => tick(edit db, "ann", "bogs")) is none
  expect broken_rule("cy", :member, db => db.reading.remove("cy")) is none

  (rule, role) = ("only a member changes their own reading", each(Role.all))
  expect broken_rule("fay", role, db => tick(edit db, "ann", "bogs")) == rule
  expect broken_rule("fay", role, db => db.reading.remove("cy")) == rule
}

test "a mark is for a talk that has begun, and is signed by someone else" {
  rule = "a mark is for a talk that has begun, and is signed by someone else"
  expect broken_rule("fay", :facilitator, db => mark_present(edit db, "ann", each("later", "gone")))
    == rule
  expect broken_rule(
    "sam",
    :secretariat,
    db => mark_present(edit db, "ann", "bogs", marked_by: "fay"),
  ) == rule
  expect broken_rule(
    "sam",
    :secretariat,
    db => mark_present(edit db, "sam", "bogs", marked_by: "sam"),
  ) == rule
}

test "a new tick is for a talk that has ended" {
  expect broken_rule("ann", :member, db => tick(edit db, "ann", each("under way", "later", "gone")))
    == "a new tick is for a talk that has ended"
}

test "a talk that was heard isn't deleted or put off" {
  rule = "a talk that was heard isn't deleted or put off"
  put_off = Talk { ..sample_talk(), starts: at("2027-03-06 10:00") }
  expect broken_rule("sam", :secretariat, db => db.talks.remove("later")) is none
  expect broken_rule("sam", :secretariat, db => db.talks.remove(each("bogs", "turf", "first")))
    == rule
  expect broken_rule("sam", :secretariat, db => db.talks.put("bogs", put_off)) == rule
}

test "each row is saved under its own id" {
  rule = "each row is saved under its own id"
  expect broken_rule(
    "fay",
    :facilitator,
    db => db.attendance.put(each("ann", "bo"), Private("fay", Attendance {})),
  ) == rule
  expect broken_rule("ann", :member, db => db.reading.put("ann", Private("bo", Reading {}))) == rule
  expect broken_rule("sam", :secretariat, db => db.watching.put("ann", Private("bo", Watching {})))
    == rule
  expect broken_rule("sam", :secretariat, db => db.topics.put("bogland", sample_topic())) == rule
  expect broken_rule("sam", :secretariat, db => db.talks.put("aside", sample_talk())) == rule
  expect broken_rule("sam", :secretariat, db => db.screenings.put("new", sample_screening()))
    == rule
}

test "a screening replays talks of its topic that end by its start" {
  sound = Screening { ..sample_screening(), id: "new" }
  unsound = each(
    Screening { ..sound, talk_ids: [] },
    Screening { ..sound, talk_ids: ["first", "gone"] },
    Screening { ..sound, talk_ids: ["under way"] },
    Screening { ..sound, topic_id: "rivers" },
  )
  expect broken_rule("sam", :secretariat, db => db.screenings.put("new", sound)) is none
  expect broken_rule("sam", :secretariat, db => db.screenings.put("new", unsound))
    == "a screening replays talks of its topic that end by its start"
}

test "a talk that's in a screening can still be replayed there" {
  rule = "a talk that's in a screening can still be replayed there"
  too_late = Talk { ..sample_talk(), id: "second", starts: at("2027-03-01 08:22") }
  expect broken_rule("sam", :secretariat, db => db.talks.remove("second")) == rule
  expect broken_rule("sam", :secretariat, db => db.talks.put("second", too_late)) == rule
}

fn watch(edit db: State, member_id: Str, talk_id: Str, screening_id: Str = "morning") {
  replays = Set.of([(Text(screening_id), Text(talk_id))])
  db.watching.put(member_id, Private(member_id, Watching { replays }))
}

test "only the secretariat marks a replay" {
  rule = "only the secretariat marks a replay"
  expect broken_rule("sam", :secretariat, db => watch(edit db, "ann", "first")) is none
  expect broken_rule("fay", :facilitator, db => watch(edit db, "ann", "first")) == rule
  expect broken_rule("cy", :member, db => db.watching.remove("cy")) == rule
}

test "a replay is marked only once it has begun" {
  rule = "a replay is marked only once it has begun"
  expect broken_rule("sam", :secretariat, db => watch(edit db, "ann", each("second", "bogs")))
    == rule
  expect broken_rule("sam", :secretariat, db => watch(edit db, "ann", "first", "gone")) == rule
}

test "a change to a screening touches no attendance or reading" {
  expect broken_rule("sam", :secretariat, db => {
    db.screenings.put("morning", Screening { ..sample_screening(), place: "Library" })
    mark_present(edit db, "ann", "first", marked_by: "sam")
  }) == "a change to a screening touches no attendance or reading"
}

test "marks at replays change only by themselves" {
  expect broken_rule("sam", :secretariat, db => {
    db.watching.remove("cy")
    match each(0..3) {
      0 => clear_marks(edit db, "cy")
      1 => db.talks.remove("later")
      else => db.people.put("cy", Person { id: "cy", name: "Cy", role: :member, has_left: true })
    }
  }) == "marks at replays change only by themselves"
}

test "a replay that was watched isn't dropped or put off" {
  (rule, saved) = ("a replay that was watched isn't dropped or put off", sample_screening())
  changed = each(
    Screening { ..saved, talk_ids: ["second"] },
    Screening { ..saved, talk_ids: ["second", "first"] },
    Screening { ..saved, starts: at("2027-03-01 09:01") },
  )
  expect broken_rule("sam", :secretariat, db => db.screenings.put("morning", changed)) == rule
  expect broken_rule("sam", :secretariat, db => db.screenings.remove("morning")) == rule

  allowed = Screening { ..saved, talk_ids: ["first"], starts: at("2027-03-01 09:00") }
  expect broken_rule("sam", :secretariat, db => db.screenings.put("morning", allowed)) is none
}
