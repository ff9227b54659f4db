// A plain model of an assembly, written from NOTES.md. It calls none of the server's code.
// model_run.tests takes each step on both, and compares them.
import ./coverage { Standing }
import ./record { Presence }
import ./roles { Role }

// These are places in the model's lists. They're few, so that steps often meet. The last person is
// the one of the secretariat who changes the roll and the programme.
pub type Caller = Int where 0 <= it <= 5
pub type Attendee = Int where 0 <= it <= 4
pub type TopicPlace = Int where 0 <= it <= 1
pub type TalkPlace = Int where 0 <= it <= 9
pub type ScreeningPlace = Int where 0 <= it <= 2
pub type ReplayPlace = Int where 0 <= it <= 2

// A day in March 2027. Talks begin, and discussions end, before any of that day's steps.
pub type Day = Int where 1 <= it <= 3
pub type Side = Int where 1 <= it <= 3
pub type Table = Int where 1 <= it <= 2

// One that lasts all day is under way at each of that day's steps.
pub table Length | minutes: Int {
  short          | 10
  long           | 11
  all_day        | 900
}

pub data Slot { topic: TopicPlace, side: Side, length: Length, day: Day, has_link: Bool }

// Of its own day's talks, only a short one has ended by the early start, and all have by the late.
pub table Hour | minute_of_day: Int {
  early        | 490
  late         | 1_380
}

pub data ModelScreening { topic: TopicPlace, day: Day, hour: Hour, talks: List<Int> }

pub type Step =
  | mark(Caller, Attendee, TalkPlace, Presence?)
  | mark_rest(Caller, TalkPlace)
  | tick(Attendee, TalkPlace, Bool)
  | seat(Attendee, Table)
  | edit_table(Attendee, Table?)
  | set_has_left(Attendee, Bool)
  | set_role(Attendee, Role)
  | set_joined_on(Attendee, Day?)
  | correct_address(Attendee)
  | invite_again_and_accept(Attendee)
  | add_talk(Slot)
  | edit_talk(TalkPlace, Slot)
  | delete_talk(TalkPlace)
  | add_or_remove_side(TopicPlace, Side)
  | move_discussion(TopicPlace, Day)
  | add_screening(TopicPlace, Day, Hour, TalkPlace)
  | move_screening(ScreeningPlace, Day, Hour)
  | add_replay(ScreeningPlace, TalkPlace)
  | drop_replay(ScreeningPlace, ReplayPlace)
  | delete_screening(ScreeningPlace)
  | watch(Attendee, ScreeningPlace, ReplayPlace, Bool)
  | watch_all(Attendee, ScreeningPlace)
  | remind(TopicPlace)
  | next_day
  | restart

// `changed_on` has each day that they changed table, were brought back or became a member.
pub data ModelPerson {
  name: Text,
  role: Role,
  table: Int?,
  has_left: Bool = false,
  joined_on: Day? = none,
  changed_on: List<Int> = [],
  has_accepted: Bool = true,
  corrections: Int = 0,
}

// What comes before the @ in their address.
pub fn ModelPerson.mailbox(self) -> Text { @name + "x".repeat(@corrections) }

pub fn ModelPerson.can_sign_in(self) -> Bool { @has_accepted and not @has_left }

pub data ModelTopic { title: Text, sides: List<Int>, day: Int, reminded_on: Int? = none }

// The talks and screenings are in the order that they were listed, and one that's been deleted is
// none.
pub data Model {
  people: List<ModelPerson>,
  topics: List<ModelTopic>,
  talks: List<Slot?> = [],
  marks: Map<(Int, Int), Presence> = Map(),  // by person and talk
  ticks: Set<(Int, Int)> = Set(),
  screenings: List<ModelScreening?> = [],
  watched: Set<(Int, Int, Int)> = Set(),  // by person, screening and talk
  today: Int = 1,
}

// Takes the step, or returns false if it should be refused.
pub fn Model.apply(edit self, step: Step) -> Bool {
  match step {
    :mark(caller, member, talk, presence) => {
      if not @marked_by(caller).has(member) or not @has_begun(talk) { return false }
      _ = @marks.swap_remove((member, talk))
      if presence is some(given) { @marks[(member, talk)] = given }
    }
    :mark_rest(caller, talk) => {
      if not @takes_attendance(caller) or not @has_begun(talk) { return false }
      for member in @marked_by(caller) {
        if @lacks_mark(member, talk) and not @placed_later(member, talk) {
          @marks[(member, talk)] = :present
        }
      }
    }
    :tick(member, talk, is_read) => {
      if not @people[member].can_sign_in() { return false }
      if not @members().has(member) or (is_read and not @has_ended(talk)) { return false }
      if is_read { @ticks.add((member, talk)) } else { @ticks.swap_remove((member, talk)) }
    }
    :seat(person, table) => @move(person, table)
    :edit_table(person, table) => @move(person, table)
    :set_has_left(person, has_left) => {
      if @people[person].has_left and not has_left { @people[person].changed_on.push(@today) }
      @people[person].has_left = has_left
    }
    :set_role(person, role) => {
      if @people[person].role is not :member and role is :member {
        @people[person].changed_on.push(@today)
      }

      @people[person].role = role
    }
    :set_joined_on(person, day) => @people[person].joined_on = day
    :correct_address(person) => {
      if @people[person].has_accepted or @people[person].has_left { return false }
      @people[person].corrections += 1
    }
    :invite_again_and_accept(person) => {
      if @people[person].has_accepted or @people[person].has_left { return false }
      @people[person].has_accepted = true
    }
    :add_talk(slot) => {
      if not @lists(slot) { return false }
      @talks.push(slot)
    }
    :edit_talk(talk, slot) => {
      if @slot(talk) is none or not @lists(slot) { return false }
      if @screenings_with(talk).any(shown => not shown.may_have(slot)) { return false }
      if slot.day > @today and not @call_off(talk) { return false }
      @talks[talk] = slot
    }
    :delete_talk(talk) => {
      if not @screenings_with(talk).is_empty() { return false }
      if @slot(talk) is none or not @call_off(talk) { return false }
      @talks[talk] = none
    }
    :add_or_remove_side(topic, side) => if @topics[topic].sides.has(side) {
      if @topics[topic].sides.size == 2 or not @talks_for(topic, side).is_empty() { return false }
      @topics[topic].sides.retain(other => other != side)
    } else {
      @topics[topic].sides.insert(0, side)
    }
    :move_discussion(topic, day) => @topics[topic].day = day
    :add_screening(_, _, _, _) => {
      typed = @typed_screening(step) else return false
      if not @is_sound(typed) { return false }
      @screenings.push(typed)
    }
    :move_screening(screening, _, _) | :add_replay(screening, _) | :drop_replay(screening, _) => {
      shown = @screening(screening) else return false
      typed = @typed_screening(step) else return false
      if not @is_sound(typed) { return false }
      for (_, marked_at, talk) in @watched {
        if marked_at != screening { continue }
        minute = @replay_minute(typed, talk) else return false
        if minute > @minute_now() and minute != @replay_minute(shown, talk) { return false }
      }

      @screenings[screening] = typed
    }
    :delete_screening(screening) => {
      if @screening(screening) is none or @watched.any(it => it.1 == screening) { return false }
      @screenings[screening] = none
    }
    :watch(member, screening, replay, is_watched) => {
      talk = @screening(screening)?.talks.get(replay) else return false
      if is_watched {
        if not @members().has(member) or not @begun_at(screening).has(talk) { return false }
        @watched.add((member, screening, talk))
      } else {
        @watched.swap_remove((member, screening, talk))
      }
    }
    :watch_all(member, screening) => {
      if not @members().has(member) or @begun_at(screening).is_empty() { return false }
      for talk in @begun_at(screening) { @watched.add((member, screening, talk)) }
    }
    :remind(topic) => {
      if @topics[topic].reminded_on == @today or @to_remind(topic).is_empty() { return false }
      @topics[topic].reminded_on = @today
    }
    :next_day => @today += 1
    :restart => {}
  }

  true
}

fn Model.move(edit self, person: Int, table: Int?) {
  if @people[person].table != table { @people[person].changed_on.push(@today) }
  @people[person].table = table
}

// Clears a talk's absences, or returns false if anyone has heard it.
fn Model.call_off(edit self, talk: Int) -> Bool {
  if places(@people.size).any(person => @has_heard(person, talk)) { return false }
  @marks.retain(((_, marked), _) => marked != talk)
  true
}

pub fn places(size: Int) -> List<Int> { List.filled_by(size, place => Int(place)) }

pub fn Model.slot(self, talk: Int) -> Slot? {
  if talk < @talks.size { @talks[talk] } else { none }
}

fn Model.lists(self, slot: Slot) -> Bool { @topics[slot.topic].sides.has(slot.side) }

pub fn Model.has_begun(self, talk: Int) -> Bool { @slot(talk) is some(slot) and slot.day <= @today }

fn Model.had_ended(self, talk: Int, day: Int) -> Bool {
  slot = @slot(talk) else return false
  slot.day < day or (slot.day == day and slot.length is not :all_day)
}

pub fn Model.has_ended(self, talk: Int) -> Bool { @had_ended(talk, @today) }

pub fn Model.placed_later(self, person: Int, talk: Int) -> Bool {
  @people[person].changed_on.any(day => @had_ended(talk, day))
}

pub fn Model.joined_later(self, person: Int, talk: Int) -> Bool {
  @slot(talk) is some(slot) and @people[person].joined_on is some(day) and day > slot.day
}

pub fn Model.lacks_mark(self, person: Int, talk: Int) -> Bool {
  not @marks.has((person, talk)) and not @joined_later(person, talk)
}

fn Model.has_heard(self, person: Int, talk: Int) -> Bool {
  @marks.get((person, talk)) == :present
    or @ticks.has((person, talk))
    or not @watched_at(person, talk).is_empty()
}

// The members who haven't left, by name.
pub fn Model.members(self) -> List<Int> {
  places(@people.size)
    .filter(it => @people[it].role is :member and not @people[it].has_left)
    .sorted_by(it => @people[it].name)
}

pub fn Model.takes_attendance(self, caller: Int) -> Bool {
  @people[caller].role is not :member and @people[caller].can_sign_in()
}

pub fn Model.marked_by(self, caller: Int) -> List<Int> {
  if not @takes_attendance(caller) { return [] }
  marker = @people[caller]
  if marker.role is :secretariat { return @members() }
  @members().filter(it => marker.table is not none and @people[it].table == marker.table)
}

pub fn Model.talks_for(self, topic: Int, side: Int) -> List<Int> {
  places(@talks.size).filter(it => @slot(it)?.topic == topic and @slot(it)?.side == side)
}

pub fn Model.has_heard_side(self, member: Int, topic: Int, side: Int) -> Bool {
  @talks_for(topic, side).any(talk => @has_heard(member, talk))
}

// The talk that they should be offered, if they've missed this side.
pub fn Model.offer(self, member: Int, topic: Int, side: Int) -> Int? {
  if @has_heard_side(member, topic, side) { return none }
  given = @talks_for(topic, side).filter(talk => @has_ended(talk))
  given.sorted_by(talk => (@slot(talk)?.length.minutes else 0, talk)).first()
}

// The first talk that they can open, of those that would fill the gap, from the shortest up.
pub fn Model.first_with_link(self, member: Int, topic: Int, side: Int) -> Int? {
  if @has_heard_side(member, topic, side) { return none }
  @talks_for(topic, side)
    .sorted_by(talk => (@slot(talk)?.length.minutes else 0, talk))
    .first_where(talk => @has_ended(talk) and @slot(talk)?.has_link == true)
}

pub fn Model.to_read(self, member: Int, topic: Int) -> List<Int> {
  @topics[topic].sides.filter_map(side => @offer(member, topic, side))
}

pub fn Model.to_remind(self, topic: Int) -> List<Int> {
  if @topics[topic].day < @today { return [] }
  @members()
    .filter(member => @people[member].has_accepted and not @to_read(member, topic).is_empty())
}

// Whether the talk's register flags them. A facilitator isn't told of ticks or replays.
pub fn Model.is_flagged(self, caller: Int, member: Int, talk: Int) -> Bool {
  slot = @slot(talk) else return false
  same_side = @talks_for(slot.topic, slot.side)
  is_known_to_have_heard = if @people[caller].role is :secretariat {
    same_side.any(it => @has_heard(member, it))
  } else {
    same_side.any(it => @marks.get((member, it)) == :present)
  }

  not @has_ended(talk) and same_side.any(it => @has_ended(it)) and not is_known_to_have_heard
}

pub fn Model.standing(self, member: Int, topic: Int) -> Standing {
  heard = @topics[topic].sides.count(side => @has_heard_side(member, topic, side))
  if heard == @topics[topic].sides.size { return :caught_up }
  if @to_read(member, topic).is_empty() { return :waiting }
  if heard == 0 { :no_side } else if heard == 1 { :one_side } else { :some_sides }
}

// ## Screenings, whose times are in minutes since March began

fn minute_of(day: Int, minute_of_day: Int) -> Int { (day - 1) * 1_440 + minute_of_day }

// Steps are taken between 09:00 and 10:00, when no replay can start.
fn Model.minute_now(self) -> Int { minute_of(@today, 540) }

pub fn ModelScreening.starts(self) -> Int { minute_of(@day, @hour.minute_of_day) }

fn ModelScreening.may_have(self, slot: Slot) -> Bool {
  slot.topic == @topic and minute_of(slot.day, 480) + slot.length.minutes <= @starts()
}

pub fn Model.screening(self, screening: Int) -> ModelScreening? {
  if screening < @screenings.size { @screenings[screening] } else { none }
}

fn Model.screenings_with(self, talk: Int) -> List<ModelScreening> {
  @screenings.filter_map(it => it).filter(shown => shown.talks.has(talk))
}

// What the step puts in the form. Four replays are too few to reach from the early start to 09:00.
pub fn Model.typed_screening(self, step: Step) -> ModelScreening? {
  match step {
    :add_screening(topic, day, hour, talk) => ModelScreening { topic, day, hour, talks: [talk] }
    :move_screening(screening, day, hour) => ModelScreening {
      ..try @screening(screening),
      day,
      hour,
    }
    :add_replay(screening, talk) => {
      var typed = try @screening(screening)
      typed.talks.insert(0, talk)
      typed.talks.truncate(4)
      typed
    }
    :drop_replay(screening, replay) => {
      var typed = try @screening(screening)
      if replay < typed.talks.size { _ = typed.talks.remove(replay) }
      typed
    }
    else => none
  }
}

fn Model.is_sound(self, typed: ModelScreening) -> Bool {
  Set.of(typed.talks).size == typed.talks.size
    and typed.talks.size >= 1
    and typed.talks.all(talk => @slot(talk) is some(slot) and typed.may_have(slot))
}

fn Model.length_of(self, talks: [Int]) -> Int {
  talks.sum(talk => @slot(talk)?.length.minutes else panic("it's been deleted"))
}

pub fn Model.replay_minute(self, shown: ModelScreening, talk: Int) -> Int? {
  position = try shown.talks.find(talk)
  shown.starts() + @length_of(shown.talks[..position])
}

// Each replay of the talk, as its minute, its screening and the talk.
fn Model.replays_of(self, talk: Int) -> List<(Int, Int, Int)> {
  places(@screenings.size)
    .filter_map(it => (try @replay_minute(try @screening(it), talk), it, talk))
}

pub fn Model.begun_at(self, screening: Int) -> List<Int> {
  shown = @screening(screening) else return []
  shown.talks.filter(
    talk => @replay_minute(shown, talk) is some(minute) and minute <= @minute_now()
  )
}

pub fn Model.watched_at(self, person: Int, talk: Int) -> List<Int> {
  @replays_of(talk).filter(it => @watched.has((person, it.1, talk))).map(it => it.0).sorted()
}

pub fn Model.next_replay(self, member: Int, topic: Int, side: Int) -> (Int, Int, Int)? {
  if @offer(member, topic, side) is none { return none }
  replays = @talks_for(topic, side).flat_map(talk => @replays_of(talk))
  replays.sorted().first_where(it => it.0 > @minute_now())
}

pub fn Model.has_missed_side_of(self, member: Int, talk: Int) -> Bool {
  @slot(talk) is some(slot) and @offer(member, slot.topic, slot.side) is not none
}

pub fn Model.suggested(self, topic: Int) -> List<Int> {
  var suggested = List<Int>()
  for how_many in reverse 1..=@people.size {
    for side in @topics[topic].sides {
      offers = @members().filter_map(member => @offer(member, topic, side))
      if offers.size == how_many { suggested.push(offers[0]) }
    }
  }

  suggested
}

// How many it would catch up, and whether it ends too late.
pub fn Model.forecast(self, shown: ModelScreening) -> (Int, Bool)? {
  if shown.starts() <= @minute_now() { return none }
  sides = shown.talks.map(talk => @slot(talk)?.side)
  helped = @members().map(member => @to_read(member, shown.topic)).count(gaps => {
    not gaps.is_empty() and gaps.all(talk => sides.has(@slot(talk)?.side))
  })

  ends = shown.starts() + @length_of(shown.talks)
  (helped, ends > minute_of(@topics[shown.topic].day, 480))
}
