// Takes generated steps on both the server and the model in model.tests. After each one, it
// compares every record, register and board, and any mail.
import calls { Edit, Seen }
import server/scenarios {
  Checkpoint, Reply, TestClient, anonymous, checkpoint, kill, last_as_reply, set_peer, start, wait,
}
import ../share/clock { ClockTime, at }
import ./attendance
import ./board
import ./catching_up
import ./coverage { Hearing }
import ./helpers { invited, listed, mailed_code, play, signed_in, talk_details }
import ./model {
  Day, Length, Model, ModelPerson, ModelScreening, ModelTopic, Side, Slot, Step, TopicPlace, places,
}
import ./people { PersonDetails }
import ./planning
import ./programme { TalkDetails, TopicDetails, Viewpoint }
import ./reminders
import ./reset
import ./screenings { ScreeningDetails }
import ./talks
import ./topics
import ./watching

test "through any run of changes, the server agrees with a plain model" (steps: [Step; 35])
    with scenarios {
  set_time_limit(5m)
  play(() => {
    var run = begin_run()
    for step in steps {
      run.take_step(step)
      run.compare()
    }

    for topic in [0, 1] { run.take_step(:remind(topic)) }

    // Few steps are presses, so the secretariat ends by finishing every register.
    for talk in 0..=9 { run.take_step(:mark_rest(5, talk)) }
    run.compare()
  })
}

test "whatever changes while the relay is down, a reminder says what's true when it goes" (
  steps: [Step; 14],
) with scenarios {
  set_time_limit(5m)
  play(() => {
    var run = begin_run()
    set_peer("smtp", :down)
    _ = run.admin.send(Server.reminders.send(run.topic_ids[0]))
    queued = run.model.to_remind(0)
    var never_let_off = copy queued
    for step in steps {
      // These wait for a mail.
      if step is not :remind(_) | :correct_address(_) | :invite_again_and_accept(_) {
        run.take_step(step)
      }

      never_let_off.retain(member => run.model.to_remind(0).has(member))
    }

    since = checkpoint()
    set_peer("smtp", :ok)
    wait(15m)

    // Someone who didn't need it for a while gets it only if it wasn't tried in that time.
    mailed = run.compare_letters(0, since)
    expect mailed.all(member => queued.has(member) and run.model.to_remind(0).has(member))
    expect never_let_off.all(member => mailed.has(member))
  })
}

// The lists are in the same order as the model's.
type Run {
  model: Model,
  admin: TestClient,
  clients: List<TestClient> = [],
  person_ids: List<Text> = [],
  topic_ids: List<Text> = [],
  talk_ids: List<Text> = [],
  screening_ids: List<Text> = [],
}

// There's already a tie, a talk under way, a talk to come, a late joiner, a member who hasn't
// accepted, a screening that has begun, two that haven't, and a mix of links, marks and ticks.
fn begin_run() -> Run {
  attendees: List<ModelPerson> = [
    ModelPerson { name: "fay", role: :facilitator, table: 1 },
    ModelPerson { name: "cy", role: :member, table: 1 },
    ModelPerson { name: "ann", role: :member, table: 2 },
    ModelPerson { name: "bo", role: :member, table: 1 },
  ]
  agenda: List<ModelTopic> = [
    ModelTopic { title: "Peat", sides: [1, 2, 3], day: 3 },
    ModelTopic { title: "Rivers", sides: [2, 1], day: 2 },
  ]
  var run = Run { model: Model { people: attendees, topics: agenda }, admin: signed_in("admin") }
  for person in attendees {
    (client, id) = invited(person.name, person.role, person.table)
    run.clients.push(client)
    run.person_ids.push(id)
  }

  (di, since) =
    (ModelPerson { name: "di", role: :member, table: 1, has_accepted: false }, checkpoint())
  _ = run.admin.send(Server.people.invite("di@example.com", person_form(di)))
  _ = mailed_code("di", since)
  run.model.people.push(di)
  run.clients.push(anonymous())
  run.person_ids.push(listed(run.admin, "di").id)

  run.model.people.push(ModelPerson { name: "admin", role: :secretariat, table: none })
  run.clients.push(run.admin)
  run.topic_ids = agenda.map(topic => run.admin.send(Server.topics.add(topic_form(topic))))
  slots: [(TopicPlace, Side, Length, Day)] = [
    (0, 1, :long, 1), (0, 2, :short, 1), (1, 1, :long, 1), (0, 2, :short, 1), (1, 2, :all_day, 1),
    (0, 1, :short, 2), (0, 3, :long, 1),
  ]
  for talk, (topic, side, length, day) in slots {
    run.take_step(:add_talk(Slot { topic, side, length, day, has_link: talk is 0 | 3 | 4 }))
  }

  opening: [Step] = [
    :mark(0, 1, 0, :present), :mark(0, 1, 1, :absent), :mark(0, 3, 2, :present), :tick(2, 3, true),
    :tick(2, 0, true), :set_joined_on(3, 2), :mark(0, 4, 1, :present),
    :add_screening(0, 1, :early, 1), :add_replay(0, 3), :watch(3, 0, 1, true),
    :add_screening(0, 2, :early, 6), :add_replay(1, 5), :add_replay(1, 1),
    :add_screening(1, 1, :late, 2), :add_replay(2, 4),
  ]
  for step in opening { run.take_step(step) }
  run
}

// ## Taking a step

fn Run.take_step(edit self, step: Step) {
  (before, since) = (copy @model, checkpoint())
  is_allowed = @model.apply(step)
  if step is :next_day and @model.today == 30 { @renew_sessions() }
  reply = @send(step, before) else return
  if not is_allowed {
    expect 400 <= reply.status() < 500
    return
  }

  expect reply.status() == 200
  match step {
    :add_talk(_) => @talk_ids.push(reply.text_at(""))
    :add_screening(_, _, _, _) => @screening_ids.push(reply.text_at(""))
    :set_has_left(person, false) if @model.people[person].has_accepted =>
      @clients[person] = signed_in(@model.people[person].mailbox())
    :correct_address(person) => _ = mailed_code(@model.people[person].mailbox(), since)
    :invite_again_and_accept(person) => {
      mailbox = @model.people[person].mailbox()
      anonymous().send(Server.reset.set_password(mailed_code(mailbox, since), "a-password"))
      @clients[person] = signed_in(mailbox)
    }
    :remind(topic) => @compare_mail(topic, since)
    else => {}
  }
}

// A session lasts for 30 days, and a run may be longer.
fn Run.renew_sessions(edit self) {
  @admin = signed_in("admin")
  for place, person in @model.people {
    if person.can_sign_in() { @clients[place] = signed_in(person.mailbox()) }
  }
}

// Returns none if the step isn't a call.
fn Run.send(self, step: Step, before: Model) -> Reply? {
  match step {
    :mark(caller, member, talk, presence) => @clients[caller].post_call(
      Server.attendance.mark(@person_ids[member], @talk_id(talk), presence)
    )
    :mark_rest(caller, talk) => {
      ids = before.marked_by(caller).map(member => @person_ids[member])
      @clients[caller].post_call(Server.attendance.mark_rest_present(@talk_id(talk), ids))
    }
    :tick(member, talk, is_read) =>
      @clients[member].post_call(Server.catching_up.set_read(@talk_id(talk), is_read))
    :seat(person, table) => @admin.post_call(Server.people.seat([@person_ids[person]], table))
    :set_has_left(person, has_left) =>
      @admin.post_call(Server.people.set_has_left(@person_ids[person], has_left))
    :set_role(person, role) => {
      shown = person_form(before.people[person])
      change = Edit.of(shown, PersonDetails { ..shown, role })
      @admin.post_call(Server.people.update(@person_ids[person], change))
    }
    :set_joined_on(person, _) | :edit_table(person, _) => {
      change = Edit.of(person_form(before.people[person]), person_form(@model.people[person]))
      @admin.post_call(Server.people.update(@person_ids[person], change))
    }
    :correct_address(person) => {
      mailbox = before.people[person].mailbox()
      change = Edit<Text>.of("{mailbox}@example.com", "{mailbox}x@example.com")
      @admin.post_call(Server.people.correct_address(@person_ids[person], change))
    }
    :invite_again_and_accept(person) =>
      @admin.post_call(Server.people.invite_again(@person_ids[person]))
    :add_talk(slot) => @admin.post_call(Server.talks.add(@talk_form(before.talks.size, slot)))
    :edit_talk(talk, slot) => {
      change = Edit.of(@talk_form(talk, try before.slot(talk)), @talk_form(talk, slot))
      @admin.post_call(Server.talks.update(@talk_id(talk), change))
    }
    :delete_talk(talk) => {
      seen = Seen.of(@talk_form(talk, try before.slot(talk)))
      @admin.post_call(Server.talks.delete(@talk_id(talk), seen))
    }
    :add_or_remove_side(topic, side) => {
      shown = before.topics[topic]
      sides = if shown.sides.has(side) {
        shown.sides.filter(it => it != side)
      } else {
        [Int(side)] + shown.sides
      }

      // The form's type can't hold fewer than two.
      if sides.size < 2 { return none }
      @update_topic(topic, shown, ModelTopic { ..shown, sides })
    }
    :move_discussion(topic, day) =>
      @update_topic(topic, before.topics[topic], ModelTopic { ..before.topics[topic], day })
    :add_screening(_, _, _, _) => {
      typed = @screening_form(before.screenings.size, try before.typed_screening(step))
      @admin.post_call(Server.screenings.add(typed))
    }
    :move_screening(screening, _, _) | :add_replay(screening, _) | :drop_replay(screening, _) => {
      shown = @screening_form(screening, try before.screening(screening))
      typed = @screening_form(screening, try before.typed_screening(step))
      @admin.post_call(Server.screenings.update(@screening_ids[screening], Edit.of(shown, typed)))
    }
    :delete_screening(screening) => {
      seen = Seen.of(@screening_form(screening, try before.screening(screening)))
      @admin.post_call(Server.screenings.delete(@screening_ids[screening], seen))
    }
    :watch(member, screening, replay, is_watched) => {
      talk_id = @talk_id(try before.screening(screening)?.talks.get(replay))
      @admin.post_call(
        Server.watching.mark(@person_ids[member], @screening_ids[screening], talk_id, is_watched)
      )
    }
    :watch_all(member, screening) => @admin.post_call(
      Server.watching.mark_all_begun(@person_ids[member], @screening_ids[screening])
    )
    :remind(topic) => @admin.post_call(Server.reminders.send(@topic_ids[topic]))
    :next_day => {
      wait(24h)
      none
    }
    :restart => {
      kill()
      start([])
      none
    }
  }
}

fn Run.update_topic(self, topic: Int, shown: ModelTopic, typed: ModelTopic) -> Reply {
  change = Edit.of(topic_form(shown), topic_form(typed))
  @admin.post_call(Server.topics.update(@topic_ids[topic], change))
}

fn Run.talk_id(self, talk: Int) -> Text { @talk_ids.get(talk) else "never-listed" }

fn morning_of(day: Int) -> Text { "2027-03-0{day} 08:00" }

fn Run.talk_form(self, talk: Int, slot: Slot) -> TalkDetails {
  details = talk_details(
    @topic_ids[slot.topic],
    slot.side,
    "Talk {talk}",
    slot.length.minutes,
    morning_of(slot.day),
  )
  if slot.has_link { TalkDetails { ..details, transcript: link_to(talk) } } else { details }
}

fn link_to(talk: Int) -> Text { "https://assembly.example/{talk}" }

fn clock_at(minute: Int) -> ClockTime {
  (day, hour) = (minute / 1_440 + 1, minute % 1_440 / 60)
  at("2027-03-{day.zero_pad(2)} {hour.zero_pad(2)}:{(minute % 60).zero_pad(2)}")
}

fn Run.screening_form(self, screening: Int, shown: ModelScreening) -> ScreeningDetails {
  ScreeningDetails {
    topic_id: @topic_ids[shown.topic],
    starts: clock_at(shown.starts()),
    place: "Room {screening}",
    talk_ids: shown.talks.map(talk => @talk_id(talk)),
  }
}

fn topic_form(topic: ModelTopic) -> TopicDetails {
  viewpoints = topic.sides.map(id => Viewpoint { id, name: "Side {id}" })
  TopicDetails {
    title: topic.title,
    question: "",
    discussion: at(morning_of(topic.day)),
    viewpoints,
  }
}

fn person_form(person: ModelPerson) -> PersonDetails {
  PersonDetails {
    name: person.name,
    role: person.role,
    table_number: person.table,
    joined_on: person.joined_on.map(day => at(morning_of(day)).day),
  }
}

// ## Comparing

fn Run.compare(self) {
  for topic in places(@topic_ids.size) {
    @compare_board(topic)
    @compare_plan(topic)
  }

  for screening in places(@screening_ids.size) { @compare_screening(screening) }
  for member in @model.members() { @compare_record(member) }
  invitees = places(@person_ids.size).filter(person => not @model.people[person].has_accepted)
  expect @admin.send(Server.reminders.unreachable()) == invitees.map(person => @person_ids[person])
  for caller in places(@clients.size) {
    if @model.takes_attendance(caller) { @compare_registers(caller) }
  }
}

fn Run.talk_place(self, id: Str) -> Int { @talk_ids.find(id) else panic("it was never listed") }

fn Run.compare_hearings(self, member: Int, topic: Int, hearings: [Hearing]) {
  expect hearings.size == @model.topics[topic].sides.size
  for index, side in @model.topics[topic].sides {
    hearing = hearings[index]
    offered = if hearing is :missed(talk) { some(@talk_place(talk.id)) } else { none }
    expect offered == @model.offer(member, topic, side)
    expect (hearing is :heard(_)) == @model.has_heard_side(member, topic, side)
    expect (hearing is :no_talk) == @model.talks_for(topic, side).is_empty()
  }
}

fn Run.compare_board(self, topic: Int) {
  (members, shown) = (@model.members(), @admin.send(Server.board.discussion(@topic_ids[topic])))
  standings = members.map(member => @model.standing(member, topic))
  expect shown.members.map(it => it.name) == members.map(member => @model.people[member].name)
  expect shown.members.map(it => it.coverage.standing) == standings
  for index, member in members {
    @compare_hearings(member, topic, shown.members[index].coverage.hearings)
  }

  unmarked = places(@talk_ids.size)
    .filter(talk => @model.has_begun(talk) and @model.slot(talk)?.topic == topic)
    .map(talk => (talk, Int(members.count(member => @model.lacks_mark(member, talk)))))
  expect shown.open_registers.map(it => (@talk_place(it.talk.id), it.unmarked))
    == unmarked.filter(((_, count)) => count > 0)

  summaries = @admin.send(Server.board.summaries()).filter(it => it.topic.id == @topic_ids[topic])
  expect summaries.map(it => it.standings) == [standings]
}

fn Run.compare_record(self, member: Int) {
  mine = @admin.send(Server.catching_up.of_member(@person_ids[member]))
  if @model.people[member].has_accepted {
    expect @clients[member].send(Server.catching_up.mine()) == mine
  }

  expect mine.topics.map(it => it.topic.id).sorted() == @topic_ids
  for topic, shown in mine.topics.sorted_by(it => it.topic.id) {
    expect shown.standing == @model.standing(member, topic)
    expect shown.days_to_go == @model.topics[topic].day - @model.today
    @compare_hearings(member, topic, shown.viewpoints.map(it => it.hearing))
    for side in shown.viewpoints {
      linked = @model.first_with_link(member, topic, side.viewpoint.id)
      expect side.linked_alternative.map(it => @talk_place(it.id))
        == if linked == @model.offer(member, topic, side.viewpoint.id) { none } else { linked }
      expect side.next_replay.map(it => (it.starts, it.screening_id, it.talk.id))
        == @model.next_replay(member, topic, side.viewpoint.id)
          .map(it => (clock_at(it.0), @screening_ids[it.1], @talk_id(it.2)))
      for it in side.talks {
        expect it.watched_at == @model.watched_at(member, @talk_place(it.talk.id)).map(clock_at)
      }

      rows = side.talks.map(
        it => (
          @talk_place(it.talk.id),
          it.has_begun,
          it.has_ended,
          it.presence,
          it.joined_later,
          it.is_read,
        )
      )
      expect rows.sorted_by(row => row.0)
        == @model.talks_for(topic, side.viewpoint.id).map(talk => {
          (
            talk,
            @model.has_begun(talk),
            @model.has_ended(talk),
            copy @model.marks.get((member, talk)),
            @model.joined_later(member, talk),
            @model.ticks.has((member, talk)),
          )
        })
    }
  }
}

fn Run.compare_registers(self, caller: Int) {
  registers = @clients[caller].send(Server.attendance.progress())
  listed = places(@talk_ids.size).filter_map(talk => (try @model.slot(talk)?.day, talk))
  expect registers.map(it => @talk_place(it.talk.id)) == listed.sorted().map(((_, talk)) => talk)
  for shown in registers {
    talk = @talk_place(shown.talk.id)
    marks = @model.marked_by(caller).map(member => copy @model.marks.get((member, talk)))
    expect shown.present == marks.count(it => it == :present)
    expect shown.absent == marks.count(it => it == :absent)
    expect shown.unmarked
      == @model.marked_by(caller).count(member => @model.lacks_mark(member, talk))

    flags = @model.marked_by(caller)
      .map(member => (copy @person_ids[member], @model.is_flagged(caller, member, talk)))
    lines = @clients[caller].send(Server.attendance.register(shown.talk.id)).lines
    expect lines.map(line => (line.member_id, line.needs_this)) == flags
    expect lines.map(line => line.placed_later)
      == @model.marked_by(caller).map(member => @model.placed_later(member, talk))
    expect shown.flagged == flags.count(((_, is_flagged)) => is_flagged)
  }
}

fn Run.compare_plan(self, topic: Int) {
  plan = @admin.send(Server.planning.plan(@topic_ids[topic]))
  expect plan.behind == @model.members().count(it => not @model.to_read(it, topic).is_empty())
  expect plan.suggested.map(id => @talk_place(id)) == @model.suggested(topic)
  listed = @model.screenings.filter_map(it => it).filter(it => it.topic == topic)
  expect plan.screenings.map(
    it => it.forecast.map(given => (given.would_catch_up, given.ends_too_late))
  ) == listed.sorted_by(it => it.starts()).map(it => @model.forecast(it))
}

fn Run.compare_screening(self, screening: Int) {
  listed = @model.screening(screening) else return
  shown = @admin.send(Server.watching.register(@screening_ids[screening]))
  expect shown.replays.map(it => some(it.starts))
    == listed.talks.map(talk => @model.replay_minute(listed, talk).map(clock_at))
  expect shown.begun.map(id => @talk_place(id)) == @model.begun_at(screening)
  expect shown.viewers.map(it => it.member_id) == @model.members().map(it => @person_ids[it])
  for index, member in @model.members() {
    viewer = shown.viewers[index]
    expect viewer.missed.map(id => @talk_place(id))
      == listed.talks.filter(talk => @model.has_missed_side_of(member, talk))
    expect viewer.watched.map(id => @talk_place(id))
      == listed.talks.filter(talk => @model.watched.has((member, screening, talk)))
  }
}

fn Run.compare_mail(self, topic: Int, since: Checkpoint) {
  wait(1m)
  expect @compare_letters(topic, since) == @model.to_remind(topic).sorted()
}

fn Run.in_words(self, talk: Int) -> Text {
  minutes = @model.slot(talk)?.length.minutes else panic("it's been deleted")
  "“Talk {talk}”, by Dr Walsh ({minutes} min)"
}

// Returns who has been mailed.
fn Run.compare_letters(self, topic: Int, since: Checkpoint) -> List<Int> {
  var mailed = List<Int>()
  for place, person in @model.people {
    mails = since.outgoing_calls("MAIL {person.mailbox()}@example.com")
    if mails.is_empty() { continue }
    expect mails.size == 1
    mailed.push(place)
    lines = last_as_reply(mails).body.lines().map(line => Text(line))
    expect lines[0] == "Dear {person.name},"
    expect lines[2].starts_with("The assembly discusses “{@model.topics[topic].title}”")
    var gaps = List<Text>()
    for side in @model.topics[topic].sides {
      talk = @model.offer(place, topic, side) else continue
      gaps += ["Side {side}", @in_words(talk)]
      if @model.first_with_link(place, topic, side) is some(linked) {
        if linked != talk { gaps.push("Or read {@in_words(linked)}") }
        gaps.push(link_to(linked))
      }

      if @model.next_replay(place, topic, side) is some((minute, screening, replayed)) {
        when = clock_at(minute).in_words()
        gaps.push("Or watch “Talk {replayed}” at a screening: {when}, Room {screening}")
      }

      gaps.push("")
    }

    expect lines[4..lines.size - 1] == gaps
  }

  expect since.outgoing_calls("MAIL").size == mailed.size
  mailed
}
