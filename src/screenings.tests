import calls { Edit, Seen }
import test_tabs { css }
import server/scenarios
import ../share/clock { at }
import ./helpers { play, screening_details }
import ./peat_day { PeatDay, set_up_peat_day }

with scenarios

fn timetable(day: PeatDay) -> List<Text> {
  replays = day.ann.send(Server.screenings.list()).flat_map(it => it.replays)
  replays.map(replay => "{replay.talk.title} {replay.starts.in_words()}")
}

test "a screening needs a place, and different talks of its topic that end by its start" {
  play(() => {
    day = set_up_peat_day()
    (_, wells) = day.add_water()
    refused: [(ScreeningDetails, Str)] = [
      (screening_details(day.peat_id, []), "Choose at least one talk to replay."),
      (screening_details(day.peat_id, [day.c, day.a, day.c]), "“C” is listed twice."),
      (screening_details(day.peat_id, [day.c, wells]), "“Wells” is on another topic."),
      (screening_details(day.peat_id, ["gone"]), "That talk is no longer on the programme."),
      (
        screening_details(day.peat_id, [day.c], "2027-03-06 12:09"),
        "“C” doesn't end until after this screening starts.",
      ),
    ]
    id = day.add_screening([day.c], "2027-03-06 12:10")
    for (details, why) in refused {
      expect day.admin.send(Server.screenings.add(details)) fails e and e.message == why
      expect day.edit_screening(id, (edit it) => it = details) fails e and e.message == why
    }

    expect timetable(day) == ["C Sat 6 March, 12:10"]
  })
}

expect ["", " \t", "é".repeat(101)].all(place => Place.of(place) is none)
expect Place.of("é".repeat(100)) is not none

test "only the secretariat lists, changes or deletes a screening" {
  play(() => {
    day = set_up_peat_day()
    (id, details) =
      (day.add_screening([day.c, day.a]), screening_details(day.peat_id, [day.c, day.a]))
    for outsider in [copy day.fay, copy day.ann] {
      expect outsider.send(Server.screenings.add(details)) fails e and e.kind is :forbidden
      expect outsider.send(Server.screenings.update(id, Edit.of(details, details))) fails e
        and e.kind is :forbidden
      expect outsider.send(Server.screenings.delete(id, Seen.of(details))) fails e
        and e.kind is :forbidden
    }

    day.delete_screening(id)
    expect timetable(day).is_empty()
  })
}

test "replays run on past midnight, and stop at the calendar's last minute" {
  play(() => {
    day = set_up_peat_day()
    for starts in ["9999-12-31 23:55", "2027-03-19 23:55"] {
      _ = day.add_screening([day.c, day.a], starts)
    }

    expect timetable(day) == [
      "C Fri 19 March, 23:55", "A Sat 20 March, 00:05",
      "C Fri 31 December, 23:55", "A Fri 31 December, 23:59",
    ]
  })
}

test "a talk that's in a screening stays on its topic and ends in time, and its length moves replays" {
  play(() => {
    day = set_up_peat_day()
    ((water, _), d) = (day.add_water(), day.add_talk(2, "D", 15, "2027-03-14 10:00"))
    id = day.add_screening([day.c, day.a])
    day.edit_screening(id, (edit it) => it.talk_ids.push(d))

    why = "This talk is in the screening on Sat 20 March, 09:00 (Room 2), so"
    expect day.delete_talk(d) fails e and e.message == "{why} it can't be deleted."
    expect day.edit_talk(d, (edit it) => it.topic_id = water) fails e
      and e.message == "{why} it can't be moved to another topic."
    expect day.edit_talk(d, (edit it) => it.starts = at("2027-03-20 08:46")) fails e
      and e.message == "{why} it has to end by then."
    day.edit_talk(d, (edit it) => it.starts = at("2027-03-20 08:45"))
    expect day.edit_talk(d, (edit it) => it.minutes = 16) fails e
      and e.message == "{why} it has to end by then."

    day.edit_talk(day.c, (edit it) => it.minutes = 15)
    expect timetable(day)
      == ["C Sat 20 March, 09:00", "A Sat 20 March, 09:15", "D Sat 20 March, 09:35"]

    day.edit_screening(id, (edit it) => it.talk_ids = [day.c, day.a])
    day.delete_talk(d)
  })
}

test "if several screenings are in the way of a change, the refusal names the one listed first" {
  play(() => {
    day = set_up_peat_day()
    _ = day.add_screening([day.c], "2027-03-20 09:00", "Room 2")
    _ = day.add_screening([day.c], "2027-03-19 18:00", "Library")
    expect day.delete_talk(day.c) fails e
      and e.message
        == "This talk is in the screening on Sat 20 March, 09:00 (Room 2), so it can't be deleted."
  })
}

test "the secretariat lists a screening, reorders it and deletes it, and everyone sees its times"
    with test_tabs {
  play(() => {
    day = set_up_peat_day()
    tab = day.admin.open_tab("/programme")
    tab.click("Add a screening for Peat")
    tab.type("Starts at", "09:00")
    tab.type("Place", " ")
    tab.click("Save screening")
    expect tab.is_visible("Name the place, in up to 100 characters.")
    tab.type("Place", "Room 2")
    tab.click("Save screening")
    expect tab.is_visible("Choose at least one talk to replay.")
    for button in ["Add C", "Add B", "Add A", "Take out B", "Save screening"] { tab.click(button) }
    for seen in [
      day.ann.open_tab("/programme", browser: "ann"),
      day.fay.open_tab("/programme", browser: "fay"),
    ] {
      expect seen.is_visible("Sat 20 March, 09:00 · Room 2")
      expect seen.texts(css(".replays li")) == ["09:00 C 10 min", "09:10 A 20 min"]
      expect seen.count(css(".screening button, .screening a")) == 0
    }

    tab.click("Edit the screening on Sat 20 March, 09:00 · Room 2")
    tab.press_in(css(".running-order li:last-child button:first-child"), "space")
    tab.press("arrowup")
    tab.press("space")
    tab.type("Starts at", "23:45")
    tab.click("Save screening")
    expect tab.texts(css(".replays li")) == ["23:45 A 20 min", "Sun 21 March, 00:05 C 10 min"]

    tab.click("Edit the screening on Sat 20 March, 23:45 · Room 2")
    tab.click("Delete screening")
    tab.click("Delete")
    expect tab.count(css(".screening")) == 0
  })
}
