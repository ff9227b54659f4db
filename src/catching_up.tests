import tasks
import test_tabs { BrowserTab, css }
import server/scenarios { anonymous, becomes_true, kill, start, wait }
import ./attendance { Room, set_up }
import ./helpers { play, talk_details, topic_details, wait_until }
import ./peat_day { PeatDay, set_up_peat_day }
import ./planning
import ./talks
import ./topics

with scenarios

fn anns_talk(room: Room) -> TalkRecord {
  copy room.ann.send(Server.catching_up.mine()).topics[0].viewpoints[0].talks[0]
}

test "no correction to attendance erases a member's reading" {
  play(() => {
    room = set_up()
    room.ann.send(Server.catching_up.set_read(room.talk_id, true))
    corrections: [Presence?] = [:present, :absent, none]
    for corrector in [copy room.fay, copy room.admin] {
      for presence in corrections {
        corrector.send(Server.attendance.mark(room.ann_id, room.talk_id, presence))
        expect anns_talk(room).is_read and anns_talk(room).presence == presence
        expect room.ann.send(Server.catching_up.mine()).topics[0].viewpoints[0].hearing is :heard(_)
      }
    }
  })
}

test "a tick and a correction that are made at once are both kept, through a restart" {
  play(() => {
    simulate(only: [], () => {
      room = set_up()
      clients = [copy room.ann, copy room.fay]
      racing = [
        Server.catching_up.set_read(room.talk_id, true),
        Server.attendance.mark(room.ann_id, room.talk_id, :absent),
      ]
      expect tasks.map_index(2, i => clients[i].post_call(racing[i]).status()) == [200, 200]
      kill()
      start([])
      expect anns_talk(room).is_read and anns_talk(room).presence == :absent
    })
  })
}

test "unticking a transcript leaves the member's attendance" {
  play(() => {
    room = set_up()
    room.fay.send(Server.attendance.mark(room.ann_id, room.talk_id, :present))
    for is_read in [true, false] {
      room.ann.send(Server.catching_up.set_read(room.talk_id, is_read))
    }

    expect not anns_talk(room).is_read and anns_talk(room).presence == :present
  })
}

test "a transcript can't be ticked off until its talk has ended, or for a talk that isn't listed" {
  play(() => {
    room = set_up()
    talk_id = room.admin.send(
      Server.talks.add(talk_details(room.topic_id, 2, "Turf", starts: "2027-03-01 10:00"))
    )
    expect room.ann.send(Server.catching_up.set_read(talk_id, true)) fails e
      and e.message == "That talk doesn't begin until Mon 1 March, 10:00."
    expect room.ann.send(Server.catching_up.set_read("gone", true)) fails e
      and e.message == "That talk is no longer on the programme."
    wait(1h)
    expect room.ann.send(Server.catching_up.set_read(talk_id, true)) fails e
      and e.message == "That talk is still being given. You can tick it off once it has ended."
    wait(20m)
    room.ann.send(Server.catching_up.set_read(talk_id, true))
  })
}

test "only the secretariat opens someone else's record, and only a member ticks off reading" {
  play(() => {
    room = set_up()
    opening = Server.catching_up.of_member(room.bo_id)
    expect room.admin.send(opening).name == "bo"
    expect room.ann.send(opening) fails e and e.kind is :forbidden
    expect room.fay.send(opening) fails e and e.kind is :forbidden
    expect anonymous().send(opening) fails e and e.kind is :signed_out
    for outsider in [copy room.fay, copy room.admin] {
      expect outsider.send(Server.catching_up.set_read(room.talk_id, true)) fails e
        and e.kind is :forbidden
    }
  })
}

// ## Through the page

fn headline(tab: BrowserTab) -> List<Text> { tab.texts(css(".summary > :not(.who, .jumps)")) }

test "a member who heard one side is offered the shortest talk for the other, and ticks it off"
    with test_tabs {
  play(() => {
    room = set_up()
    for (title, minutes) in [("Long", 45), ("Short", 12), ("Middling", 30)] {
      talk_id =
        room.admin.send(Server.talks.add(talk_details(room.topic_id, 2, title, minutes: minutes)))
      room.fay.send(Server.attendance.mark(room.ann_id, talk_id, :absent))
    }

    tab = room.ann.open_tab("/")
    expect headline(tab) == [
      "You have 2 viewpoints to catch up on",
      "That's 32 minutes of talks in all, for the discussions ahead.",
    ]
    expect tab.texts(css(".standing")) == ["No side yet"]
    expect tab.texts(css(".viewpoint:has(.unmarked) h3")) == ["Rewet"]

    room.fay.send(Server.attendance.mark(room.ann_id, room.talk_id, :present))
    expect becomes_true(10s, () => tab.texts(css(".standing")) == ["One side only"])
    expect headline(tab) == [
      "You have 1 viewpoint to catch up on",
      "That's 12 minutes of talks in all, for the discussions ahead.",
    ]
    expect tab.texts(css(".viewpoint :is(.verdict, h3, strong)"))
      == ["Heard in the room", "Rewet", "Bogs", "Not heard yet", "Cut", "Short"]
    expect tab.texts(css(".ring")) == ["1/2"]
      and tab.attribute(css(".ring .missed"), "stroke-dashoffset") == "-1.04"
    expect tab.is_visible("Discussion in 5 days · Sat 6 March, 14:00")

    tab.click("I've read Short")
    expect headline(tab)[0] == "You're ready for the discussions ahead"
      and tab.texts(css(".ring")) == ["2/2"]
    expect tab.texts(css(".standing, .verdict")) == ["Caught up", "Heard in the room", "Read"]
    tab.click("I've read Short")
    expect tab.texts(css(".standing")) == ["One side only"]

    // Any talk for the viewpoint will do.
    tab.click("Every talk on Peat")
    expect tab.texts(css(".presence")) == ["Present", "Absent", "Absent", "Absent"]
    tab.click("I've read the transcript of Long")
    expect tab.texts(css(".standing, .viewpoint strong")) == ["Caught up", "Bogs", "Long"]
  })
}

test "a viewpoint that's still to come isn't counted as missed, or as heard" with test_tabs {
  play(() => {
    room = set_up()
    room.fay.send(Server.attendance.mark(room.ann_id, room.talk_id, :present))
    tab = room.ann.open_tab("/")
    expect headline(tab)[0] == "Nothing to read for now"
      and tab.is_visible("No talk has been listed yet.")
    _ = room.admin.send(
      Server.talks.add(talk_details(room.topic_id, 2, "Turf", starts: "2027-03-01 09:10"))
    )
    expect becomes_true(10s, () => tab.is_visible("Turf"))
    expect tab.texts(css(".standing, .verdict"))
      == ["More to come", "Heard in the room", "Still to come"]
    expect not tab.is_visible("I've read Turf")
    expect becomes_true(11m, () => tab.is_visible("Being given now"))
    wait(18m)
    expect not tab.is_visible("I've read Turf")
    expect becomes_true(3m, () => tab.is_visible("I've read Turf"))
  })
}

test "a topic moves down once its day has passed, and its gaps leave the headline" with test_tabs {
  play(() => {
    room = set_up()
    for (title, discussion) in [("Rivers", "2027-02-28 23:00"), ("Hedges", "2027-03-01 08:00")] {
      id = room.admin.send(
        Server.topics.add(topic_details(title, ["For", "Against"], discussion: discussion))
      )
      _ = room.admin.send(Server.talks.add(talk_details(id, 1, "On {title}", minutes: 7)))
    }

    tab = room.ann.open_tab("/")
    expect tab.texts(css("main h2")) == ["Hedges", "Peat", "Already discussed", "Rivers"]
    expect tab.attribute(css(".jumps a", text: "Peat"), "href") == "#ahead-1"
    expect tab.texts(css("#ahead-1 h2")) == ["Peat"]
    tab.click("Every talk on Peat")
    expect tab.texts(css("#ahead-1 .every-talk strong")) == ["Bogs"]
    expect headline(tab)[1] == "That's 27 minutes of talks in all, for the discussions ahead."
  })
}

test "a tick is saved whatever the network does, and the secretariat can see it but not change it"
    with test_tabs {
  play(() => {
    room = set_up()
    tab = room.ann.open_tab("/")
    tab.set_network(each(:lost_request(1), :lost_reply(1), :late_request(5s)))
    tab.click("I've read Bogs")
    wait(45s)
    expect tab.is_checked("I've read Bogs")

    office = room.admin.open_tab("/people")
    office.click("ann")
    expect office.texts(css("h1, .verdict")) == ["ann", "Read", "Still to come"]
    expect office.count(css("main input")) == 0
  })
}

// ## A talk under way

test "a talk counts at once for those present, but is missed or ticked off only once it has ended"
    with test_tabs {
  play(() => {
    day = set_up_peat_day("2027-03-06 11:01")
    day.mark_present(day.ann_id, [day.a])
    day.mark_present(day.bo_id, [day.a, day.b])
    expect day.standings() == [:waiting, :caught_up]

    wait_until("2027-03-06 11:29")
    tab = day.ann.open_tab("/")
    expect day.standings() == [:waiting, :caught_up]
    expect tab.texts(css(".standing, .verdict, .viewpoint strong"))
      == ["More to come", "Heard in the room", "A", "Being given now", "B"]
    tab.click("Every talk on Peat")
    expect not tab.is_visible("I've read B") and not tab.is_visible("I've read the transcript of B")
    expect day.ann.send(Server.catching_up.set_read(day.b, true)) fails e and e.kind is :invalid

    wait_until("2027-03-06 11:30")
    tab.reload()
    expect day.standings() == [:one_side, :caught_up]
    tab.click("I've read B")
    expect day.standings() == [:caught_up, :caught_up]

    wait_until("2027-03-06 11:35")
    day.edit_talk(day.b, (edit it) => it.minutes = 60)
    tab.reload()
    expect day.standings() == [:caught_up, :caught_up]
    tab.click("Every talk on Peat")
    expect tab.is_checked("I've read B") and tab.is_checked("I've read the transcript of B")

    // That tick doesn't stop her from making another.
    day.ann.send(Server.catching_up.set_read(day.a, true))
    tab.click("I've read B")
    expect day.standings() == [:waiting, :caught_up]
    expect tab.is_visible("Being given now") and not tab.is_visible("I've read B")
  })
}

test "a shorter talk is offered from the minute that it ends" with test_tabs {
  play(() => {
    day = set_up_peat_day("2027-03-06 12:09")
    day.mark_present(day.ann_id, [day.a])
    tab = day.ann.open_tab("/")
    expect tab.texts(css(".viewpoint.missed strong")) == ["B"]
    wait_until("2027-03-06 12:10")
    tab.reload()
    expect tab.texts(css(".viewpoint.missed strong")) == ["C"]
  })
}

// ## A shortest talk that has no link

// Ann attended A. E is on Against, and is short and has a link, but it's still to come.
fn with_links_for(titles: Str) -> PeatDay {
  day = set_up_peat_day()
  day.mark_present(day.ann_id, [day.a])
  _ = day.add_talk(2, "E", 5, "2027-03-14 10:00")
  for talk in day.admin.send(Server.talks.list()) {
    if not titles.contains(talk.title) { continue }
    day.edit_talk(talk.id, (edit it) => it.transcript = "https://assembly.example/{talk.title}")
  }

  day
}

test "if the shortest talk has no link, one that has is offered too, and either can be ticked off"
    with test_tabs {
  play(() => {
    day = with_links_for("B E")
    expect day.remind_ann() == [
      "“C”, by Dr Walsh (10 min)",
      "Or read “B”, by Dr Walsh (30 min)",
      "https://assembly.example/B",
    ]
    tab = day.ann.open_tab("/")
    expect tab.texts(css(".viewpoint.missed strong")) == ["C", "B"]
    expect tab.attribute(css(".viewpoint.missed a"), "href") == "https://assembly.example/B"

    office = day.admin.open_tab("/discussions/{day.peat_id}")
    expect office.texts(css("tbody td:last-child")) == ["10", "30"]
    expect day.admin.send(Server.planning.plan(day.peat_id)).suggested == [day.c, day.a]
    office.click("ann")
    expect office.texts(css(".viewpoint.missed strong")) == ["C", "B"]
    expect office.count(css("main input")) == 0

    title = each("B", "C")
    tab.click("I've read {title}")
    expect tab.texts(css(".standing, .viewpoint strong")) == ["Caught up", "A", title]
    tab.click("I've read {title}")
    expect tab.texts(css(".standing, .viewpoint strong")) == ["One side only", "A", "C", "B"]
  })
}

test "the shortest talk is offered alone if it has a link, or no other that has ended does"
    with test_tabs {
  play(() => {
    c_has_link = each(true, false)
    day = with_links_for(if c_has_link { "B C E" } else { "E" })
    var expected: List<Text> = ["“C”, by Dr Walsh (10 min)"]
    if c_has_link { expected.push("https://assembly.example/C") }
    expect day.remind_ann() == expected
    expect day.ann.open_tab("/").texts(css(".viewpoint.missed strong")) == ["C"]
  })
}
