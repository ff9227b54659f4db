// What the server saves, and the rules that it follows. Rows are held in memory, and each change is
// synced to a log on disk before the reply is sent.
part change_rules, record_rules

import calls
import extra/text_order
import server/members
import server/private_rows { Private }
import server/saved_state { Tx }
import server/store
import ./irish_time
import ./person { Person }
import ./programme { Talk, Topic }
import ./record { Attendance, Mark, Reading, Record, Watching }
import ./roles { Role }
import ./screening { Replay, Screening }

pub data TalkIndexes { topic: store.Index<Text> }

pub TalkIndexes is store.Indexes<Text, Talk> {
  fn add_keys(edit self, _id: Text, talk: Talk) { @topic.add(talk.topic_id) }
}

pub type State {
  pub people: store.Table<Text, Person> = store.Table(),  // by user id
  pub topics: store.Table<Text, Topic> = store.Table(),  // by id
  pub talks: store.Table<Text, Talk, store.InMemory, TalkIndexes> = store.Table(),  // by id
  pub screenings: store.Table<Text, Screening> = store.Table(),  // by id
  pub reminded: store.Table<Text, Moment> = store.Table(),  // when, by topic id

  // When the relay refused a reminder from a topic's latest mailing, by topic id and member id.
  pub refused: store.Table<(Text, Text), Moment> = store.Table(),

  // A key isn't private, so each member has one row, and its key doesn't say which talks are in it.
  pub attendance: store.Table<Text, Private<Attendance>> = store.Table(),
  pub reading: store.Table<Text, Private<Reading>> = store.Table(),
  pub watching: store.Table<Text, Private<Watching>> = store.Table(),
}

pub State is store.Tables

pub const database = saved_state.Database<State>.new()

// Users sign in with an email address that they've shown is theirs. Their session is in a cookie.
pub const store_options: saved_state.Options = saved_state.Options {
  members: members.Options {
    token_transport: :cookie,
    names: :confirmed_emails,
    // This lets the secretariat remove one of their own who has left.
    top_role: Role.secretariat.rank(),
  },
}

pub State is saved_state.Stored {
  keeps_members = true
  keeps_jobs = true
  staff_role = Role.secretariat.rank()

  // This runs after every change, whichever mutation or job made it. If a rule is broken, nothing
  // is saved. The rules are in change_rules.stet.
  fn rules(before: State, after: State, edit tx: Tx) {
    unchanged = Unchanged.between(before, after)
    programme_rules(before, after, unchanged, edit tx)
    attendance_rules(before, after, unchanged, edit tx)
    reading_rules(before, after, edit tx)
    screening_rules(before, after, unchanged, edit tx)
    roll_rules(before, after, unchanged, edit tx)

    // A function passes its helpers' `proved require` lines on to its callers only if it has one
    // too.
    proved require true
  }

  fn invariants(before: State, after: State, edit checks: saved_state.Checks) {
    State {
      people,
      topics,
      talks,
      screenings,
      attendance,
      reading,
      watching,
      reminded: _,
      refused: _,
    } = after

    // A record that had another owner couldn't be opened, and nor could the board.
    marks_fit =
      attendance.all_changes(before.attendance, (id, was, row) => fits(id, was?.owner, row?.owner))
    has_own_ids = marks_fit
      and reading.all_changes(before.reading, (id, was, row) => fits(id, was?.owner, row?.owner))
      and watching.all_changes(before.watching, (id, was, row) => fits(id, was?.owner, row?.owner))
      and people.all_changes(before.people, (id, was, row) => fits(id, was?.id, row?.id))
      and topics.all_changes(before.topics, (id, was, row) => fits(id, was?.id, row?.id))
      and talks.all_changes(before.talks, (id, was, row) => fits(id, was?.id, row?.id))
      and screenings.all_changes(before.screenings, (id, was, row) => fits(id, was?.id, row?.id))
    kept_ids = checks.keeps_rule("each row is saved under its own id", has_own_ids)
    proved require kept_ids

    // A talk could lose its viewpoint by a change to either table, so this takes two rules.
    is_filed = talks.all_new_values(
      before.talks,
      talk => (talk.topic_id, talk.viewpoint_id),
      ((topic_id, viewpoint_id)) => after.lists(topic_id, viewpoint_id),
    )
    kept_filed = checks.keeps_rule("a talk presents one of its topic's viewpoints", is_filed)
    proved require kept_filed

    stays_filed = topics.all_changes(before.topics, (topic_id, _, _) => {
      after.talks_on(topic_id).all(talk => after.lists(topic_id, talk.viewpoint_id))
    })

    kept_listed = checks.keeps_rule("a viewpoint that has talks stays listed", stays_filed)
    proved require kept_listed

    // So does what a screening replays.
    is_playable = screenings.all_changes(before.screenings, (_, _, row) => {
      row.map(saved => after.can_hold(saved)) != false
    })

    checks.guard_rule("a screening replays talks of its topic that end by its start", is_playable)

    stays_playable = talks.all_changes(before.talks, (talk_id, _, row) => {
      after.screenings_with(talk_id).all(saved => row is some(talk) and saved.may_replay(talk))
    })

    checks.guard_rule("a talk that's in a screening can still be replayed there", stays_playable)
  }
}

// Whether a row's id fits its key. One that hasn't changed was checked when the row was added.
fn fits(key: Str, old_id: Text?, new_id: Text?) -> Bool {
  new_id is none or new_id == key or new_id == old_id
}

// What's saved for a member, for claims. Code has to ask access.stet, which checks who wants it.
pub spec fn State.saved_record(self, member_id: Str) -> Record {
  Record {
    attendance: opened(@attendance.row(member_id)) else Attendance {},
    reading: opened(@reading.row(member_id)) else Reading {},
    watching: opened(@watching.row(member_id)) else Watching {},
  }
}

pub spec fn State.saved_mark(self, member_id: Str, talk_id: Str) -> Mark? {
  @saved_record(member_id).attendance.marks.get(talk_id)
}

pub spec fn State.saved_as_watching(self, member_id: Str, screening_id: Str, talk_id: Str) -> Bool {
  @saved_record(member_id).watching.was_at(screening_id, talk_id)
}

pub fn State.person(self, id: Str) -> Person {
  @people.get(id) else fail calls.not_found("That person is no longer on the roll.")
}

// The members who haven't left, by name.
pub fn State.serving_members(self) -> List<Person> {
  // Nobody who has to hear every side is left off the board, and nobody else is counted.
  claim is_permutation(
    result,
    @people.all().values().filter(person => person.role is :member and not person.has_left),
  )

  var serving = @people.all().values().filter(person => person.is_serving())
  serving.sort_by(member => text_order.sort_key(member.name))
  serving
}

pub fn State.share_a_table(self, one_id: Str, other_id: Str) -> Bool {
  // The rules and access.stet both call this, so only this claim would notice a mistake in it.
  claim result
    == (@people.row(one_id) is some(one)
      and @people.row(other_id) is some(other)
      and one.table_number is not none
      and one.table_number == other.table_number)

  table_number = @people.get(one_id)?.table_number else return false
  @people.get(other_id)?.table_number == table_number
}

// The topics, in the order that they're discussed.
pub fn State.topics_in_order(self) -> List<Topic> {
  claim is_permutation(result, @topics.all().values())

  @topics.all().values().sorted_by(topic => topic.discussion)
}

pub fn State.topic(self, id: Str) -> Topic {
  @topics.get(id) else fail calls.not_found("That topic is no longer on the programme.")
}

fn State.lists(self, topic_id: Str, viewpoint_id: Int) -> Bool {
  @topics.get(topic_id) is some(topic) and topic.lists(viewpoint_id)
}

pub fn State.talks_in_order(self) -> List<Talk> {
  @talks.all().values().sorted_by(talk => talk.starts)
}

pub fn State.talks_on(self, topic_id: Str) -> List<Talk> {
  // Catching up is worked out from these, so none may be left out or made up.
  claim every _, talk in @talks.contents() {
    if talk.topic_id == topic_id { result.has(talk) }
  }

  claim every talk in result {
    any _, saved in @talks.contents() { saved == talk }
  }

  @talks.all_with_key(it => it.topic, topic_id).values()
}

pub fn State.talk(self, id: Str) -> Talk {
  @talks.get(id) else fail calls.not_found("That talk is no longer on the programme.")
}

pub fn State.has_begun(self, talk_id: Str, now: Moment) -> Bool {
  @talks.get(talk_id) is some(talk) and talk.starts <= irish_time.at(now)
}

pub fn State.has_ended(self, talk_id: Str, now: Moment) -> Bool {
  @talks.get(talk_id) is some(talk) and talk.has_ended(irish_time.at(now))
}

pub fn State.screening(self, id: Str) -> Screening {
  @screenings.get(id) else fail calls.not_found("That screening is no longer on the programme.")
}

pub fn State.screenings_on(self, topic_id: Str) -> List<Screening> {
  @screenings.all().values().filter(saved => saved.topic_id == topic_id)
}

// The screenings that replay a talk, in the order that they were listed.
pub fn State.screenings_with(self, talk_id: Str) -> List<Screening> {
  @screenings.all().values().filter(saved => saved.talk_ids.has(talk_id))
}

fn State.can_hold(self, saved: Screening) -> Bool {
  not saved.talk_ids.is_empty()
    and saved.talk_ids.all(id => @talks.get(id) is some(talk) and saved.may_replay(talk))
}

pub fn State.replays_in(self, saved: Screening) -> List<Replay> {
  saved.back_to_back(
    saved.talk_ids.map(id => @talks.get(id) else panic("a screening's talks stay listed"))
  )
}

pub fn State.replays_on(self, topic_id: Str) -> List<Replay> {
  @screenings_on(topic_id).flat_map(saved => @replays_in(saved))
}

// The ids of the talks whose replays at that screening have begun.
pub fn State.begun_replays(self, screening_id: Str, now: Moment) -> List<Text> {
  // The rules and the marks both call this, so only this claim would notice a mistake in it.
  claim every talk_id: Text {
    result.has(talk_id)
      == (@screenings.row(screening_id) is some(listed) and any replay in @replays_in(listed) {
        replay.talk.id == talk_id and not (irish_time.at(now) < replay.starts)
      })
  }

  saved = @screenings.get(screening_id) else return []
  local_now = irish_time.at(now)
  @replays_in(saved).filter(replay => replay.starts <= local_now).map(replay => replay.talk.id)
}
