// "Needs this", on the registers of talks and screenings.
import test_tabs { BrowserTab, css }
import server/scenarios { TestClient, becomes_true }
import ./attendance
import ./catching_up
import ./helpers { play, wait_until }
import ./peat_day { PeatDay, set_up_two_tables }
import ./people
import ./watching

with scenarios

// It's 11:00 on 6 March. Everyone attended A, and nobody has a mark for B. D (Against) and E (For)
// follow on 14 March.
fn as_b_begins() -> PeatDay {
  day = set_up_two_tables("2027-03-06 11:00")
  _ = day.add_talk(2, "D", 15, "2027-03-14 10:00")
  _ = day.add_talk(1, "E", 20, "2027-03-14 11:00")
  everyone: List<Text> = [day.ann_id, day.bo_id, day.id_of("cy")]
  day.admin.send(Server.attendance.mark_rest_present(day.a, everyone))
  day
}

// Bo attended B, Ann was absent, and Cy has no mark. Di has just joined.
fn on_13_march() -> PeatDay {
  day = as_b_begins()
  day.mark_present(day.bo_id, [day.b])
  day.mark_absent(day.ann_id, [day.b])
  wait_until("2027-03-13 10:00")
  day.invite_di()
  day
}

// The names that have the flag beside them, table by table, on the register that the tab shows.
fn flags_in(tab: BrowserTab) -> List<Text> {
  tab.texts(css(".table-register li"))
    .filter(row => row.contains("Needs this"))
    .map(row => Text(row.cut(' ').0))
}

// An open tab would poll through the days that a test waits, so this closes its own.
fn flags(viewer: TestClient, browser: Str, talk_id: Str) -> List<Text> {
  tab = viewer.open_tab("/attendance/{talk_id}", browser: browser)
  expect tab.is_visible("Table 1")
  names = flags_in(tab)
  tab.close()
  names
}

fn flagged(day: PeatDay, title: Str) -> List<Text> {
  flags(day.admin, "office", day.talk_titled(title))
}

fn flagged_for_fay(day: PeatDay, title: Str) -> List<Text> {
  flags(day.fay, "phone", day.talk_titled(title))
}

// The title of each talk that has a number of flags on the Attendance page, and what it says.
fn counts(viewer: TestClient, browser: Str) -> List<Text> {
  tab = viewer.open_tab("/attendance", browser: browser)
  rows = tab.texts(css(".registers li"))
  expect rows.size == 5
  titles = rows.filter(row => row.contains("need")).map(row => Text(row.cut(' ').0))
  numbers = tab.texts(css(".badge")).filter(badge => badge.contains("need"))
  tab.close()
  List.filled_by(titles.size, i => Text("{titles[i]}: {numbers[i]}"))
}

fn counted(day: PeatDay) -> List<Text> { counts(day.admin, "office") }

fn counted_for_fay(day: PeatDay) -> List<Text> { counts(day.fay, "phone") }

test "a talk that's still to come flags everyone who has missed its viewpoint" with test_tabs {
  play(() => {
    day = on_13_march()
    expect ["A", "B", "C", "D", "E"].map(title => flagged(day, title))
      == [[], [], [], ["ann", "di", "cy"], ["di"]]
    expect counted(day) == ["D: 3 need this", "E: 1 needs this"]
  })
}

test "a facilitator has their own table's flags, and a correction clears one" with test_tabs {
  play(() => {
    day = on_13_march()
    expect flagged_for_fay(day, "D") == ["ann", "di"]
    expect counted_for_fay(day) == ["D: 2 need this", "E: 1 needs this"]
    day.mark_present(day.ann_id, [day.b])
    expect flagged_for_fay(day, "D") == ["di"]
    expect counted_for_fay(day) == ["D: 1 needs this", "E: 1 needs this"]
  })
}

fn ann_reads_and_cy_watches_b(day: PeatDay) {
  day.ann.send(Server.catching_up.set_read(day.b, true))
  screening_id = day.add_screening([day.b], "2027-03-12 18:00")
  day.admin.send(Server.watching.mark(day.id_of("cy"), screening_id, day.b, true))
}

test "for the secretariat, a tick or a replay clears a flag, until it's undone" with test_tabs {
  play(() => {
    day = on_13_march()
    ann_reads_and_cy_watches_b(day)
    expect flagged(day, "D") == ["di"]
    expect counted(day) == ["D: 1 needs this", "E: 1 needs this"]
    day.ann.send(Server.catching_up.set_read(day.b, false))
    expect flagged(day, "D") == ["ann", "di"]
  })
}

test "a facilitator's flags give away no tick or replay, and their register says so"
    with test_tabs {
  play(() => {
    day = on_13_march()
    day.admin.send(Server.people.seat([day.id_of("cy")], 1))
    ann_reads_and_cy_watches_b(day)
    expect flagged_for_fay(day, "D") == ["ann", "cy", "di"]
    expect counted_for_fay(day) == ["D: 3 need this", "E: 1 needs this"]

    caveat = "These flags go by attendance alone"
    phone = day.fay.open_tab("/attendance/{day.talk_titled("D")}", browser: "phone")
    office = day.admin.open_tab("/attendance/{day.talk_titled("D")}", browser: "office")
    expect phone.screen().contains(caveat) and not office.screen().contains(caveat)
    phone.visit("/attendance/{day.b}")
    expect not phone.screen().contains(caveat)
  })
}

test "only a Present mark clears a flag during the talk, and they all go when it ends"
    with test_tabs {
  play(() => {
    day = on_13_march()
    wait_until("2027-03-14 10:05")
    tab = day.admin.open_tab("/attendance/{day.talk_titled("D")}", browser: "office")
    tab.click("ann present")
    tab.click("cy absent")
    expect flags_in(tab) == ["di", "cy"]
    tab.click("ann present")
    wait_until("2027-03-14 10:14")
    expect flags_in(tab) == ["ann", "di", "cy"]
    expect counted(day) == ["D: 3 need this", "E: 1 needs this"]

    wait_until("2027-03-14 10:15")
    expect flagged(day, "D").is_empty() and flagged_for_fay(day, "D").is_empty()
    expect counted(day) == ["E: 1 needs this"]
    expect becomes_true(70s, () => flags_in(tab).is_empty())
  })
}

test "nobody is flagged until one of the viewpoint's talks has ended" with test_tabs {
  play(() => {
    day = as_b_begins()
    wait_until("2027-03-06 11:29")
    expect flagged(day, "B").is_empty() and flagged(day, "D").is_empty()
    expect counted(day).is_empty()
    wait_until("2027-03-06 11:30")
    expect flagged(day, "B").is_empty() and flagged(day, "D") == ["ann", "bo", "cy"]
  })
}

test "the flags follow the roll, and the viewpoint that the talk presents now" with test_tabs {
  play(() => {
    day = on_13_march()
    day.admin.send(Server.people.set_has_left(day.id_of("cy"), true))
    expect flagged(day, "D") == ["ann", "di"]
    expect counted(day) == ["D: 2 need this", "E: 1 needs this"]
    day.edit_talk(day.talk_titled("D"), (edit it) => it.viewpoint_id = 1)
    expect flagged(day, "D") == ["di"]
  })
}

test "a flag moves nobody and marks nobody, and marking the rest present includes them"
    with test_tabs {
  play(() => {
    day = on_13_march()
    wait_until("2027-03-14 10:05")
    phone = day.fay.open_tab("/attendance/{day.talk_titled("D")}")
    expect phone.texts(css("li > div:first-child"))
      == ["ann Not marked Needs this", "bo Not marked", "di Not marked Needs this"]
    expect day.standings() == [:one_side, :caught_up, :one_side, :no_side]

    phone.click("Mark all present: Table 1")
    expect phone.is_visible("3 of 3 present") and flags_in(phone).is_empty()
  })
}

test "a flagged register fits a phone, and no button moves when a flag goes" with test_tabs {
  play(() => {
    day = on_13_march()
    wait_until("2027-03-14 10:05")
    phone = day.fay.open_tab("/attendance/{day.talk_titled("D")}")
    phone.resize(360, 740)
    phone.click("bo present")
    expect flags_in(phone) == ["ann", "di"] and not phone.overflows_horizontally(css("html"))
    before = phone.bounding_boxes(css(".marks button"))
    phone.click("ann present")
    expect flags_in(phone) == ["di"] and phone.bounding_boxes(css(".marks button")) == before
  })
}

test "a screening's register says who needs each replay, and never that they missed it"
    with test_tabs {
  play(() => {
    day = on_13_march()
    id = day.add_screening([day.b, day.a])
    tab = day.admin.open_tab("/screenings/{id}")
    expect ["ann", "bo", "cy", "di"].map(name => tab.texts(css("[aria-label={name}] button"))) == [
      ["09:00 B Needs this", "09:30 A"],
      ["09:00 B", "09:30 A"],
      ["09:00 B Needs this", "09:30 A"],
      ["09:00 B Needs this", "09:30 A Needs this"],
    ]
    expect not tab.screen().lower_ascii().contains("missed")
  })
}
