import test_tabs { css }
import server/scenarios
import ./helpers { play, screening_details, talk_details, wait_until }
import ./peat_day { PeatDay, set_up_ann_and_di_behind, set_up_peat_day }
import ./screenings
import ./talks

with scenarios

fn plan_for_peat(day: PeatDay) -> Plan { day.admin.send(Server.planning.plan(day.peat_id)) }

test "a planned screening starts with the missed talks, and the page says who it would catch up"
    with test_tabs {
  play(() => {
    day = set_up_ann_and_di_behind()
    tab = day.admin.open_tab("/discussions/{day.peat_id}")
    tab.click("Plan a screening")
    expect tab.texts(css(".running-order strong")) == ["C", "A"]
    tab.type("Place", "Room 2")
    tab.type("Starts at", "09:00")
    tab.click("Save screening")
    expect tab.texts(css(".replays li")) == ["09:00 C 10 min", "09:10 A 20 min"]
    expect tab.is_visible("It would catch up 2 of the 2 who are behind.")

    warning = "This screening ends after the discussion starts."
    tab.click("Edit the screening on Sat 20 March, 09:00 · Room 2")
    tab.type("Starts at", "13:31")
    tab.click("Save screening")
    expect tab.is_visible(warning)
    tab.click("Edit the screening on Sat 20 March, 13:31 · Room 2")
    tab.type("Starts at", "13:30")
    tab.click("Save screening")
    expect not tab.is_visible(warning)

    tab.click("Edit the screening on Sat 20 March, 13:30 · Room 2")
    tab.click("Take out A")
    tab.click("Save screening")
    expect tab.is_visible("It would catch up 1 of the 2 who are behind.")
  })
}

test "a forecast is worded for one member who is behind, and for none" with test_tabs {
  play(() => {
    day = set_up_peat_day()
    day.mark_present(day.ann_id, [day.a])
    day.mark_present(day.bo_id, [day.a, day.b])
    _ = day.add_screening([day.c])
    tab = day.admin.open_tab("/discussions/{day.peat_id}")
    expect tab.is_visible("It would catch up 1 of the 1 who is behind.")
    day.ann_reads(day.c)
    tab.reload()
    expect tab.is_visible("Nobody is behind.")
  })
}

test "viewpoints that are equally missed go in the topic's order, and one that isn't is left out" {
  play(() => {
    day = set_up_peat_day()
    expect plan_for_peat(day).suggested == [day.a, day.c]
    for member_id in [day.ann_id, day.bo_id] { day.mark_present(member_id, [day.a]) }
    expect plan_for_peat(day).suggested == [day.c]
    for member_id in [day.ann_id, day.bo_id] { day.mark_present(member_id, [day.b]) }
    expect plan_for_peat(day) == Plan { behind: 0, suggested: [], screenings: [] }
  })
}

test "a screening has a forecast until it begins" {
  play(() => {
    day = set_up_ann_and_di_behind()
    _ = day.add_screening([day.c, day.a])
    wait_until("2027-03-20 08:59")
    expect plan_for_peat(day).screenings[0].forecast?.would_catch_up == 2
    wait_until("2027-03-20 09:00")
    expect plan_for_peat(day).screenings[0].forecast is none
  })
}

test "a forecast counts those who would be left with only a viewpoint that's still to come" {
  play(() => {
    day = set_up_peat_day()
    (topic_id, wells) = day.add_water()
    weirs =
      day.admin.send(Server.talks.add(talk_details(topic_id, 2, "Weirs", 5, "2027-03-14 10:00")))
    for talk_id in [wells, weirs] {
      _ = day.admin.send(Server.screenings.add(screening_details(topic_id, [talk_id])))
    }

    planned = day.admin.send(Server.planning.plan(topic_id)).screenings
    expect planned.map(it => it.forecast?.would_catch_up) == [2, 0]
    expect plan_for_peat(day).screenings.is_empty()
  })
}
