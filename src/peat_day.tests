// The one small assembly that scenes start from, and the steps that they share. Its talks are all
// on Saturday 6 March: A (For, 10:00, 20 minutes), B (Against, 11:00, 30) and C (Against, 12:00,
// 10). They're on Peat, which is discussed on 20 March at 14:00. Fay facilitates table 1, where Ann
// and Bo sit.
import calls { Edit, Seen }
import server/scenarios { TestClient, checkpoint, last_as_reply, move_clock, wait }
import ../share/clock { at }
import ./attendance
import ./board
import ./catching_up
import ./coverage { Standing }
import ./helpers {
  invited, listed, screening_details, signed_in, talk_details, time_until, topic_details,
}
import ./people { PersonDetails }
import ./programme { TalkDetails, TopicDetails }
import ./reminders
import ./screenings { ScreeningDetails }
import ./talks
import ./topics

pub data PeatDay {
  admin: TestClient,
  fay: TestClient,
  ann: TestClient,
  ann_id: Text,
  bo_id: Text,
  peat_id: Text,
  a: Text,
  b: Text,
  c: Text,
}

// ## Where a scene can start

// Nobody has any marks yet.
pub fn set_up_peat_day(now: Str = "2027-03-13 10:00") -> PeatDay {
  // There's nothing to happen on the way, and a race is tried in more orders if its scene is short.
  move_clock(time_until(now))
  (admin, (fay, _), (ann, ann_id), (_, bo_id)) = (
    signed_in("admin"),
    invited("fay", :facilitator, 1),
    invited("ann", :member, 1),
    invited("bo", :member, 1),
  )
  peat = topic_details("Peat", ["For", "Against"], discussion: "2027-03-20 14:00")
  peat_id = admin.send(Server.topics.add(peat))
  a = admin.send(Server.talks.add(talk_details(peat_id, 1, "A", 20, "2027-03-06 10:00")))
  b = admin.send(Server.talks.add(talk_details(peat_id, 2, "B", 30, "2027-03-06 11:00")))
  c = admin.send(Server.talks.add(talk_details(peat_id, 2, "C", 10, "2027-03-06 12:00")))
  PeatDay { admin, fay, ann, ann_id, bo_id, peat_id, a, b, c }
}

// Cy sits at table 2, which has no facilitator.
pub fn set_up_two_tables(now: Str = "2027-03-13 10:00") -> PeatDay {
  day = set_up_peat_day(now)
  _ = invited("cy", :member, 2)
  day
}

// Ann attended only A, and Bo every talk. Cy is at table 2, and has no marks.
pub fn set_up_ann_and_cy_behind() -> PeatDay {
  day = set_up_two_tables()
  day.mark_ann_behind()
  day
}

// The same, but with Di in place of Cy. She has just joined, and hasn't accepted.
pub fn set_up_ann_and_di_behind() -> PeatDay {
  day = set_up_peat_day()
  day.mark_ann_behind()
  day.invite_di()
  day
}

// ## The roll and the records

pub fn PeatDay.id_of(self, name: Str) -> Text { listed(@admin, name).id }

// She joins table 1 on 13 March, and doesn't accept her invitation.
pub fn PeatDay.invite_di(self) {
  di = PersonDetails { name: "di", table_number: 1, joined_on: at("2027-03-13 00:00").day }
  _ = @admin.send(Server.people.invite("di@example.com", di))
}

pub fn PeatDay.mark_present(self, member_id: Str, talk_ids: [Text]) {
  for talk_id in talk_ids {
    @fay.send(Server.attendance.mark(member_id, talk_id, :present))
  }
}

pub fn PeatDay.mark_absent(self, member_id: Str, talk_ids: [Text]) {
  for talk_id in talk_ids {
    @fay.send(Server.attendance.mark(member_id, talk_id, :absent))
  }
}

fn PeatDay.mark_ann_behind(self) {
  @mark_present(@bo_id, [@a, @b, @c])
  @mark_present(@ann_id, [@a])
  @mark_absent(@ann_id, [@b, @c])
}

pub fn PeatDay.ann_reads(self, talk_id: Str) {
  @ann.send(Server.catching_up.set_read(talk_id, true))
}

// Where the members stand on the first topic to be discussed, in the order of their names.
pub fn PeatDay.standings(self) -> List<Standing> {
  copy @admin.send(Server.board.summaries())[0].standings
}

// Sends Peat's reminders, and waits until more may be sent. Returns what Ann's offers her, which is
// all that's between the name of her one missed viewpoint and its last paragraph.
pub fn PeatDay.remind_ann(self) -> List<Text> {
  since = checkpoint()
  _ = @admin.send(Server.reminders.send(@peat_id))
  wait(61m)
  lines = last_as_reply(since.outgoing_calls("MAIL ann@example.com")).body.lines()
  lines[5..lines.size - 2].map(line => Text(line))
}

// ## The programme

// Water is discussed on the day after Peat. Its one talk is Wells (For, 27 February, 20 minutes),
// and Against has none. Returns the topic's id and the talk's.
pub fn PeatDay.add_water(self) -> (Text, Text) {
  water = topic_details("Water", ["For", "Against"], discussion: "2027-03-21 14:00")
  water_id = @admin.send(Server.topics.add(water))
  (water_id, @admin.send(Server.talks.add(talk_details(water_id, 1, "Wells"))))
}

pub fn PeatDay.saved_peat(self) -> TopicDetails {
  @admin.send(Server.topics.list()).first_where(it => it.id == @peat_id)?.details()
    else panic("not listed")
}

pub fn PeatDay.edit_peat(self, change: fn(edit TopicDetails)) {
  saved = @saved_peat()
  var typed = copy saved
  change(edit typed)
  _ = @admin.send(Server.topics.update(@peat_id, Edit.of(saved, typed)))
}

// Lists another talk on Peat, where viewpoint 1 is For and 2 is Against.
pub fn PeatDay.add_talk(self, viewpoint_id: Int, title: Str, minutes: Int, starts: Str) -> Text {
  @admin.send(Server.talks.add(talk_details(@peat_id, viewpoint_id, title, minutes, starts)))
}

pub fn PeatDay.talk_titled(self, title: Str) -> Text {
  @admin.send(Server.talks.list()).first_where(it => it.title == title)?.id else panic("not listed")
}

pub fn PeatDay.saved_talk(self, id: Str) -> TalkDetails {
  @admin.send(Server.talks.list()).first_where(it => it.id == id)?.details()
    else panic("not listed")
}

// Changes only what's given, as in `day.edit_talk(day.c, (edit it) => it.minutes = 15)`.
pub fn PeatDay.edit_talk(self, id: Str, change: fn(edit TalkDetails)) {
  saved = @saved_talk(id)
  var typed = copy saved
  change(edit typed)
  _ = @admin.send(Server.talks.update(id, Edit.of(saved, typed)))
}

pub fn PeatDay.delete_talk(self, id: Str) {
  @admin.send(Server.talks.delete(id, Seen.of(@saved_talk(id))))
}

pub fn PeatDay.add_screening(
  self,
  talk_ids: [Text],
  starts: Str = "2027-03-20 09:00",
  place: Str = "Room 2",
) -> Text {
  @admin.send(Server.screenings.add(screening_details(@peat_id, talk_ids, starts, place)))
}

fn PeatDay.saved_screening(self, id: Str) -> ScreeningDetails {
  @admin.send(Server.screenings.list()).first_where(it => it.id == id)?.details
    else panic("not listed")
}

pub fn PeatDay.edit_screening(self, id: Str, change: fn(edit ScreeningDetails)) {
  saved = @saved_screening(id)
  var typed = copy saved
  change(edit typed)
  _ = @admin.send(Server.screenings.update(id, Edit.of(saved, typed)))
}

pub fn PeatDay.delete_screening(self, id: Str) {
  @admin.send(Server.screenings.delete(id, Seen.of(@saved_screening(id))))
}
