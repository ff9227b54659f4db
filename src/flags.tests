// "Needs this", on the registers of talks and screenings.
import calls { Edit }
import test_tabs { BrowserTab, css }
import server/scenarios { TestClient, becomes_true }
import ../share/clock { at }
import ./attendance
import ./board
import ./catching_up
import ./helpers {
  invited, play, screening_details, signed_in, talk_details, topic_details, wait_until,
}
import ./people { PersonDetails }
import ./programme { TalkDetails }
import ./screenings
import ./talks
import ./topics
import ./watching

with scenarios

// Peat's talks are A (For) and B (Against) on 6 March, and D (Against) and E (For) on 14 March.
// Fay facilitates table 1, where Ann and Bo sit. Cy is at table 2.
data TwoWeekends {
  admin: TestClient,
  fay: TestClient,
  ann: TestClient,
  ann_id: Text,
  bo_id: Text,
  cy_id: Text,
  peat_id: Text,
  a: Text,
  b: Text,
  d: Text,
  e: Text,
}

// It's 11:00 on 6 March. Everyone attended A, and nobody has a mark for B.
fn as_b_begins() -> TwoWeekends {
  wait_until("2027-03-06 11:00")
  (admin, (fay, _), (ann, ann_id)) =
    (signed_in("admin"), invited("fay", :facilitator, 1), invited("ann", :member, 1))
  (bo_id, cy_id) = (invited("bo", :member, 1).1, invited("cy", :member, 2).1)
  peat = topic_details("Peat", ["For", "Against"], discussion: "2027-03-20 14:00")
  peat_id = admin.send(Server.topics.add(peat))
  a = admin.send(Server.talks.add(talk_details(peat_id, 1, "A", 20, "2027-03-06 10:00")))
  b = admin.send(Server.talks.add(talk_details(peat_id, 2, "B", 30, "2027-03-06 11:00")))
  d = admin.send(Server.talks.add(talk_details(peat_id, 2, "D", 15, "2027-03-14 10:00")))
  e = admin.send(Server.talks.add(talk_details(peat_id, 1, "E", 20, "2027-03-14 11:00")))
  admin.send(Server.attendance.mark_rest_present(a, [ann_id, bo_id, cy_id]))
  TwoWeekends { admin, fay, ann, ann_id, bo_id, cy_id, peat_id, a, b, d, e }
}

// Bo attended B, Ann was absent, and Cy has no mark. Di joined table 1 today, and hasn't accepted.
fn on_13_march() -> TwoWeekends {
  peat = as_b_begins()
  peat.fay.send(Server.attendance.mark(peat.bo_id, peat.b, :present))
  peat.fay.send(Server.attendance.mark(peat.ann_id, peat.b, :absent))
  wait_until("2027-03-13 10:00")
  di = PersonDetails { name: "di", table_number: 1, joined_on: at("2027-03-13 00:00").day }
  _ = peat.admin.send(Server.people.invite("di@example.com", di))
  peat
}

fn TwoWeekends.add_screening(self, starts: Str, talk_ids: [Text]) -> Text {
  @admin.send(Server.screenings.add(screening_details(@peat_id, talk_ids, starts)))
}

// The names that have the flag beside them, table by table, on the register that the tab shows.
fn flags_in(tab: BrowserTab) -> List<Text> {
  tab.texts(css(".table-register li"))
    .filter(row => row.contains("Needs this"))
    .map(row => Text(row.cut(' ').0))
}

// An open tab would poll through the days that a test waits, so this closes its own.
fn flags(viewer: TestClient, browser: Str, talk_id: Str) -> List<Text> {
  tab = viewer.open_tab("/attendance/{talk_id}", browser: browser)
  expect tab.is_visible("Table 1")
  names = flags_in(tab)
  tab.close()
  names
}

fn TwoWeekends.flagged(self, talk_id: Str) -> List<Text> { flags(@admin, "office", talk_id) }

fn TwoWeekends.flagged_for_fay(self, talk_id: Str) -> List<Text> { flags(@fay, "phone", talk_id) }

// The title of each talk that has a number of flags on the Attendance page, and what it says.
fn counts(viewer: TestClient, browser: Str) -> List<Text> {
  tab = viewer.open_tab("/attendance", browser: browser)
  rows = tab.texts(css(".registers li"))
  expect rows.size == 4
  titles = rows.filter(row => row.contains("need")).map(row => Text(row.cut(' ').0))
  numbers = tab.texts(css(".badge")).filter(badge => badge.contains("need"))
  tab.close()
  List.filled_by(titles.size, i => Text("{titles[i]}: {numbers[i]}"))
}

fn TwoWeekends.counted(self) -> List<Text> { counts(@admin, "office") }

fn TwoWeekends.counted_for_fay(self) -> List<Text> { counts(@fay, "phone") }

test "a talk that's still to come flags everyone who has missed its viewpoint" with test_tabs {
  play(() => {
    peat = on_13_march()
    expect [peat.a, peat.b, peat.d, peat.e].map(id => peat.flagged(id))
      == [[], [], ["ann", "di", "cy"], ["di"]]
    expect peat.counted() == ["D: 3 need this", "E: 1 needs this"]
  })
}

test "a facilitator has their own table's flags, and a correction clears one" with test_tabs {
  play(() => {
    peat = on_13_march()
    expect peat.flagged_for_fay(peat.d) == ["ann", "di"]
    expect peat.counted_for_fay() == ["D: 2 need this", "E: 1 needs this"]
    peat.fay.send(Server.attendance.mark(peat.ann_id, peat.b, :present))
    expect peat.flagged_for_fay(peat.d) == ["di"]
    expect peat.counted_for_fay() == ["D: 1 needs this", "E: 1 needs this"]
  })
}

fn TwoWeekends.ann_reads_and_cy_watches_b(self) {
  @ann.send(Server.catching_up.set_read(@b, true))
  screening_id = @add_screening("2027-03-12 18:00", [@b])
  @admin.send(Server.watching.mark(@cy_id, screening_id, @b, true))
}

test "for the secretariat, a tick or a replay clears a flag, until it's undone" with test_tabs {
  play(() => {
    peat = on_13_march()
    peat.ann_reads_and_cy_watches_b()
    expect peat.flagged(peat.d) == ["di"]
    expect peat.counted() == ["D: 1 needs this", "E: 1 needs this"]
    peat.ann.send(Server.catching_up.set_read(peat.b, false))
    expect peat.flagged(peat.d) == ["ann", "di"]
  })
}

test "a facilitator's flags give away no tick or replay, and their register says so"
    with test_tabs {
  play(() => {
    peat = on_13_march()
    peat.admin.send(Server.people.seat([peat.cy_id], 1))
    peat.ann_reads_and_cy_watches_b()
    expect peat.flagged_for_fay(peat.d) == ["ann", "cy", "di"]
    expect peat.counted_for_fay() == ["D: 3 need this", "E: 1 needs this"]

    caveat = "These flags go by attendance alone"
    phone = peat.fay.open_tab("/attendance/{peat.d}", browser: "phone")
    office = peat.admin.open_tab("/attendance/{peat.d}", browser: "office")
    expect phone.screen().contains(caveat) and not office.screen().contains(caveat)
    phone.visit("/attendance/{peat.b}")
    expect not phone.screen().contains(caveat)
  })
}

test "only a Present mark clears a flag during the talk, and they all go when it ends"
    with test_tabs {
  play(() => {
    peat = on_13_march()
    wait_until("2027-03-14 10:05")
    tab = peat.admin.open_tab("/attendance/{peat.d}", browser: "office")
    tab.click("ann present")
    tab.click("cy absent")
    expect flags_in(tab) == ["di", "cy"]
    tab.click("ann present")
    wait_until("2027-03-14 10:14")
    expect flags_in(tab) == ["ann", "di", "cy"]
    expect peat.counted() == ["D: 3 need this", "E: 1 needs this"]

    wait_until("2027-03-14 10:15")
    expect peat.flagged(peat.d).is_empty() and peat.flagged_for_fay(peat.d).is_empty()
    expect peat.counted() == ["E: 1 needs this"]
    expect becomes_true(70s, () => flags_in(tab).is_empty())
  })
}

test "nobody is flagged until one of the viewpoint's talks has ended" with test_tabs {
  play(() => {
    peat = as_b_begins()
    wait_until("2027-03-06 11:29")
    expect peat.flagged(peat.b).is_empty() and peat.flagged(peat.d).is_empty()
    expect peat.counted().is_empty()
    wait_until("2027-03-06 11:30")
    expect peat.flagged(peat.b).is_empty() and peat.flagged(peat.d) == ["ann", "bo", "cy"]
  })
}

test "the flags follow the roll, and the viewpoint that the talk presents now" with test_tabs {
  play(() => {
    peat = on_13_march()
    peat.admin.send(Server.people.set_has_left(peat.cy_id, true))
    expect peat.flagged(peat.d) == ["ann", "di"]
    expect peat.counted() == ["D: 2 need this", "E: 1 needs this"]
    d = talk_details(peat.peat_id, 2, "D", 15, "2027-03-14 10:00")
    _ = peat.admin.send(Server.talks.update(peat.d, Edit.of(d, TalkDetails {
      ..d,
      viewpoint_id: 1,
    })))

    expect peat.flagged(peat.d) == ["di"]
  })
}

test "a flag moves nobody and marks nobody, and marking the rest present includes them"
    with test_tabs {
  play(() => {
    peat = on_13_march()
    wait_until("2027-03-14 10:05")
    phone = peat.fay.open_tab("/attendance/{peat.d}")
    expect phone.texts(css("li > div:first-child"))
      == ["ann Not marked Needs this", "bo Not marked", "di Not marked Needs this"]
    expect peat.admin.send(Server.board.summaries())[0].standings
      == [:one_side, :caught_up, :one_side, :no_side]

    phone.click("Mark all present: Table 1")
    expect phone.is_visible("3 of 3 present") and flags_in(phone).is_empty()
  })
}

test "a flagged register fits a phone, and no button moves when a flag goes" with test_tabs {
  play(() => {
    peat = on_13_march()
    wait_until("2027-03-14 10:05")
    phone = peat.fay.open_tab("/attendance/{peat.d}")
    phone.resize(360, 740)
    phone.click("bo present")
    expect flags_in(phone) == ["ann", "di"] and not phone.overflows_horizontally(css("html"))
    before = phone.bounding_boxes(css(".marks button"))
    phone.click("ann present")
    expect flags_in(phone) == ["di"] and phone.bounding_boxes(css(".marks button")) == before
  })
}

test "a screening's register says who needs each replay, and never that they missed it"
    with test_tabs {
  play(() => {
    peat = on_13_march()
    id = peat.add_screening("2027-03-20 09:00", [peat.b, peat.a])
    tab = peat.admin.open_tab("/screenings/{id}")
    expect ["ann", "bo", "cy", "di"].map(name => tab.texts(css("[aria-label={name}] button"))) == [
      ["09:00 B Needs this", "09:30 A"],
      ["09:00 B", "09:30 A"],
      ["09:00 B Needs this", "09:30 A"],
      ["09:00 B Needs this", "09:30 A Needs this"],
    ]
    expect not tab.screen().lower_ascii().contains("missed")
  })
}
