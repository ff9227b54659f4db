import tasks
import test_tabs { BrowserTab, css }
import server/scenarios { anonymous, becomes_true, kill, start, wait }
import ./attendance
import ./helpers { play, talk_details, topic_details, wait_until }
import ./peat_day { PeatDay, set_up_peat_day, set_up_two_tables }
import ./planning
import ./talks
import ./topics

with scenarios

fn anns_talk(day: PeatDay) -> TalkRecord {
  copy day.ann.send(Server.catching_up.mine()).topics[0].viewpoints[0].talks[0]
}

test "no correction to attendance erases a member's reading" {
  play(() => {
    day = set_up_two_tables()
    day.ann_reads(day.a)
    corrections: [Presence?] = [:present, :absent, none]
    for corrector in [copy day.fay, copy day.admin] {
      for presence in corrections {
        corrector.send(Server.attendance.mark(day.ann_id, day.a, presence))
        expect anns_talk(day).is_read and anns_talk(day).presence == presence
        expect day.ann.send(Server.catching_up.mine()).topics[0].viewpoints[0].hearing is :heard(_)
      }
    }
  })
}

test "a tick and a correction that are made at once are both kept, through a restart" {
  play(() => {
    day = set_up_peat_day()
    simulate(only: [], () => {
      clients = [copy day.ann, copy day.fay]
      racing = [
        Server.catching_up.set_read(day.a, true),
        Server.attendance.mark(day.ann_id, day.a, :absent),
      ]
      expect tasks.map_index(2, i => clients[i].post_call(racing[i]).status()) == [200, 200]
      kill()
      start([])
      expect anns_talk(day).is_read and anns_talk(day).presence == :absent
    })
  })
}

test "unticking a transcript leaves the member's attendance" {
  play(() => {
    day = set_up_two_tables()
    day.mark_present(day.ann_id, [day.a])
    for is_read in [true, false] { day.ann.send(Server.catching_up.set_read(day.a, is_read)) }

    expect not anns_talk(day).is_read and anns_talk(day).presence == :present
  })
}

test "a transcript can't be ticked off until its talk has ended, or for a talk that isn't listed" {
  play(() => {
    day = set_up_two_tables()
    talk_id = day.add_talk(2, "D", 20, "2027-03-13 11:00")
    expect day.ann.send(Server.catching_up.set_read(talk_id, true)) fails e
      and e.message == "That talk doesn't begin until Sat 13 March, 11:00."
    expect day.ann.send(Server.catching_up.set_read("gone", true)) fails e
      and e.message == "That talk is no longer on the programme."
    wait(1h)
    expect day.ann.send(Server.catching_up.set_read(talk_id, true)) fails e
      and e.message == "That talk is still being given. You can tick it off once it has ended."
    wait(20m)
    day.ann_reads(talk_id)
  })
}

test "only the secretariat opens someone else's record, and only a member ticks off reading" {
  play(() => {
    day = set_up_two_tables()
    opening = Server.catching_up.of_member(day.bo_id)
    expect day.admin.send(opening).name == "bo"
    expect day.ann.send(opening) fails e and e.kind is :forbidden
    expect day.fay.send(opening) fails e and e.kind is :forbidden
    expect anonymous().send(opening) fails e and e.kind is :signed_out
    for outsider in [copy day.fay, copy day.admin] {
      expect outsider.send(Server.catching_up.set_read(day.a, true)) fails e
        and e.kind is :forbidden
    }
  })
}

// ## Through the page

fn headline(tab: BrowserTab) -> List<Text> { tab.texts(css(".summary > :not(.who, .jumps)")) }

test "a member who heard one side is offered the shortest talk for the other, and ticks it off"
    with test_tabs {
  play(() => {
    day = set_up_two_tables()
    longest = day.add_talk(2, "D", 45, "2027-03-06 13:00")
    day.mark_absent(day.ann_id, [day.b, day.c, longest])

    tab = day.ann.open_tab("/")
    expect headline(tab) == [
      "You have 2 viewpoints to catch up on",
      "That's 30 minutes of talks in all, for the discussions ahead.",
    ]
    expect tab.texts(css(".standing")) == ["No side yet"]
    expect tab.texts(css(".viewpoint:has(.unmarked) h3")) == ["For"]

    day.mark_present(day.ann_id, [day.a])
    expect becomes_true(10s, () => tab.texts(css(".standing")) == ["One side only"])
    expect headline(tab) == [
      "You have 1 viewpoint to catch up on",
      "That's 10 minutes of talks in all, for the discussions ahead.",
    ]
    expect tab.texts(css(".viewpoint :is(.verdict, h3, strong)"))
      == ["Heard in the room", "For", "A", "Not heard yet", "Against", "C"]
    expect tab.texts(css(".ring")) == ["1/2"]
      and tab.attribute(css(".ring .missed"), "stroke-dashoffset") == "-1.04"
    expect tab.is_visible("Discussion in 7 days · Sat 20 March, 14:00")

    tab.click("I've read C")
    expect headline(tab)[0] == "You're ready for the discussions ahead"
      and tab.texts(css(".ring")) == ["2/2"]
    expect tab.texts(css(".standing, .verdict")) == ["Caught up", "Heard in the room", "Read"]
    expect tab.is_focused("I've read C")
    tab.click("I've read C")
    expect tab.texts(css(".standing")) == ["One side only"]

    // Any talk for the viewpoint will do.
    tab.click("Every talk on Peat")
    expect tab.texts(css(".presence")) == ["Present", "Absent", "Absent", "Absent"]
    tab.click("I've read the transcript of D")
    expect tab.texts(css(".standing, .viewpoint strong")) == ["Caught up", "A", "D"]
  })
}

test "a viewpoint that's still to come isn't counted as missed, or as heard" with test_tabs {
  play(() => {
    day = set_up_two_tables()
    day.mark_present(day.ann_id, [day.a])
    for talk_id in [day.b, day.c] { day.delete_talk(talk_id) }
    tab = day.ann.open_tab("/")
    expect headline(tab)[0] == "Nothing to read for now"
      and tab.is_visible("No talk has been listed yet.")
    _ = day.add_talk(2, "D", 20, "2027-03-13 10:10")
    expect becomes_true(10s, () => tab.is_visible("D"))
    expect tab.texts(css(".standing, .verdict"))
      == ["More to come", "Heard in the room", "Still to come"]
    expect not tab.is_visible("I've read D")
    expect becomes_true(11m, () => tab.is_visible("Being given now"))
    wait(18m)
    expect not tab.is_visible("I've read D")
    expect becomes_true(3m, () => tab.is_visible("I've read D"))
  })
}

test "a topic moves down once its day has passed, and its gaps leave the headline" with test_tabs {
  play(() => {
    day = set_up_two_tables()
    for (title, discussion) in [("Rivers", "2027-03-12 23:00"), ("Hedges", "2027-03-13 08:00")] {
      id = day.admin.send(
        Server.topics.add(topic_details(title, ["For", "Against"], discussion: discussion))
      )
      _ = day.admin.send(Server.talks.add(talk_details(id, 1, "On {title}", minutes: 7)))
    }

    tab = day.ann.open_tab("/")
    expect tab.texts(css("main h2")) == ["Hedges", "Peat", "Already discussed", "Rivers"]
    expect tab.attribute(css(".jumps a", text: "Peat"), "href") == "#ahead-1"
    expect tab.texts(css("#ahead-1 h2")) == ["Peat"]
    tab.click("Every talk on Peat")
    expect tab.texts(css("#ahead-1 .every-talk strong")) == ["A", "B", "C"]
    expect headline(tab)[1] == "That's 37 minutes of talks in all, for the discussions ahead."
  })
}

test "a record shows the first listed of the talks that were heard, and keeps a discussed topic"
    with test_tabs {
  play(() => {
    day = set_up_peat_day()
    day.mark_present(day.ann_id, [day.a, day.c])
    (tab, against) = (day.ann.open_tab("/"), css(".viewpoint:last-child :is(.verdict, strong)"))
    expect tab.texts(against) == ["Heard in the room", "C"]
    tab.click("Every talk on Peat")
    tab.click("I've read the transcript of B")
    expect tab.texts(against) == ["Read", "B"]
    tab.close()

    wait_until("2027-03-21 00:00")
    expect day.ann.open_tab("/").texts(css("main :is(h1, h2, .standing)"))
      == ["No discussions are coming up", "Already discussed", "Peat", "Caught up"]
  })
}

test "a tick is saved whatever the network does, and the secretariat can see it but not change it"
    with test_tabs {
  play(() => {
    day = set_up_two_tables()
    for talk_id in [day.b, day.c] { day.delete_talk(talk_id) }
    tab = day.ann.open_tab("/")
    tab.set_network(each(:lost_request(1), :lost_reply(1), :late_request(5s)))
    tab.click("I've read A")
    wait(45s)
    expect tab.is_checked("I've read A")

    office = day.admin.open_tab("/people")
    office.click("ann")
    expect office.texts(css("h1, .verdict")) == ["ann", "Read", "Still to come"]
    expect office.count(css("main input")) == 0
  })
}

// ## A talk under way

test "a talk counts at once for those present, but is missed or ticked off only once it has ended"
    with test_tabs {
  play(() => {
    day = set_up_peat_day("2027-03-06 11:01")
    day.mark_present(day.ann_id, [day.a])
    day.mark_present(day.bo_id, [day.a, day.b])
    expect day.standings() == [:waiting, :caught_up]

    wait_until("2027-03-06 11:29")
    tab = day.ann.open_tab("/")
    expect day.standings() == [:waiting, :caught_up]
    expect tab.texts(css(".standing, .verdict, .viewpoint strong"))
      == ["More to come", "Heard in the room", "A", "Being given now", "B"]
    tab.click("Every talk on Peat")
    expect not tab.is_visible("I've read B") and not tab.is_visible("I've read the transcript of B")
    expect day.ann.send(Server.catching_up.set_read(day.b, true)) fails e and e.kind is :invalid

    wait_until("2027-03-06 11:30")
    tab.reload()
    expect day.standings() == [:one_side, :caught_up]
    tab.click("I've read B")
    expect day.standings() == [:caught_up, :caught_up]

    wait_until("2027-03-06 11:35")
    day.edit_talk(day.b, (edit it) => it.minutes = 60)
    tab.reload()
    expect day.standings() == [:caught_up, :caught_up]
    tab.click("Every talk on Peat")
    expect tab.is_checked("I've read B") and tab.is_checked("I've read the transcript of B")

    // That tick doesn't stop her from making another.
    day.ann.send(Server.catching_up.set_read(day.a, true))
    tab.click("I've read B")
    expect day.standings() == [:waiting, :caught_up]
    expect tab.is_visible("Being given now") and not tab.is_visible("I've read B")
  })
}

test "a shorter talk is offered from the minute that it ends" with test_tabs {
  play(() => {
    day = set_up_peat_day("2027-03-06 12:09")
    day.mark_present(day.ann_id, [day.a])
    tab = day.ann.open_tab("/")
    expect tab.texts(css(".viewpoint.missed strong")) == ["B"]
    wait_until("2027-03-06 12:10")
    tab.reload()
    expect tab.texts(css(".viewpoint.missed strong")) == ["C"]
  })
}

// ## A shortest talk that has no link

// Ann attended A. E is on Against, and is short and has a link, but it's still to come.
fn with_links_for(titles: Str) -> PeatDay {
  day = set_up_peat_day()
  day.mark_present(day.ann_id, [day.a])
  _ = day.add_talk(2, "E", 5, "2027-03-14 10:00")
  for talk in day.admin.send(Server.talks.list()) {
    if not titles.contains(talk.title) { continue }
    day.edit_talk(talk.id, (edit it) => it.transcript = "https://assembly.example/{talk.title}")
  }

  day
}

test "if the shortest talk has no link, one that has is offered too, and either can be ticked off"
    with test_tabs {
  play(() => {
    day = with_links_for("B E")
    expect day.remind_ann() == [
      "“C”, by Dr Walsh (10 min)",
      "Or read “B”, by Dr Walsh (30 min)",
      "https://assembly.example/B",
    ]
    tab = day.ann.open_tab("/")
    expect tab.texts(css(".viewpoint.missed strong")) == ["C", "B"]
    expect tab.attribute(css(".viewpoint.missed a"), "href") == "https://assembly.example/B"

    office = day.admin.open_tab("/discussions/{day.peat_id}")
    expect office.texts(css("tbody td:last-child")) == ["10", "30"]
    expect day.admin.send(Server.planning.plan(day.peat_id)).suggested == [day.c, day.a]
    office.click("ann")
    expect office.texts(css(".viewpoint.missed strong")) == ["C", "B"]
    expect office.count(css("main input")) == 0

    title = each("B", "C")
    tab.click("I've read {title}")
    expect tab.texts(css(".standing, .viewpoint strong")) == ["Caught up", "A", title]
    tab.click("I've read {title}")
    expect tab.texts(css(".standing, .viewpoint strong")) == ["One side only", "A", "C", "B"]
  })
}

test "the shortest talk is offered alone if it has a link, or no other that has ended does"
    with test_tabs {
  play(() => {
    c_has_link = each(true, false)
    day = with_links_for(if c_has_link { "B C E" } else { "E" })
    var expected: List<Text> = ["“C”, by Dr Walsh (10 min)"]
    if c_has_link { expected.push("https://assembly.example/C") }
    expect day.remind_ann() == expected
    expect day.ann.open_tab("/").texts(css(".viewpoint.missed strong")) == ["C"]
  })
}
