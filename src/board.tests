import calls { Edit }
import test_tabs { BrowserTab, css }
import server/scenarios { anonymous, becomes_true }
import ./attendance { Room, set_up }
import ./catching_up
import ./helpers { play, signed_in, talk_details, topic_details }
import ./peat_day { set_up_peat_day }
import ./people
import ./sample { sample_assembly }
import ./talks
import ./topics

with scenarios, test_tabs

// Ann heard only Bogs, Bo heard it and both talks for the other side, and Cy has no marks.
pub fn set_up_gaps() -> Room {
  room = set_up()
  room.fay.send(Server.attendance.mark_rest_present(room.talk_id, [room.ann_id, room.bo_id]))
  for (title, minutes) in [("Long", 45), ("Short", 12)] {
    talk_id =
      room.admin.send(Server.talks.add(talk_details(room.topic_id, 2, title, minutes: minutes)))
    room.fay.send(Server.attendance.mark(room.ann_id, talk_id, :absent))
    room.fay.send(Server.attendance.mark(room.bo_id, talk_id, :present))
  }

  room
}

pub fn ann_reads(room: Room, title: Str) {
  talk =
    room.ann.send(Server.talks.list()).first_where(it => it.title == title) else panic("not listed")
  room.ann.send(Server.catching_up.set_read(talk.id, true))
}

test "a new assembly's board says how to begin" {
  play(() => {
    expect signed_in("admin").open_tab("/").is_visible("Set up your assembly")
  })
}

test "the board counts who is behind, and follows a member's reading" {
  play(() => {
    room = set_up_gaps()
    tab = room.admin.open_tab("/")
    expect tab.texts(css(".figure, .legend li"))
      == ["2 of 3 to catch up", "1 One side only", "1 No side yet", "1 Caught up"]
    expect tab.has_text(css("article"), "Some attendance hasn't been marked")

    ann_reads(room, "Long")
    expect becomes_true(10s, () => tab.is_visible("1 of 3 to catch up"))
    expect tab.texts(css(".legend li")) == ["1 No side yet", "2 Caught up"]
    expect tab.attribute(css(".standing-bar .caught_up"), "style") == "flex-grow: 2;"

    // Someone who has left isn't counted, and nor are their missing marks.
    room.admin.send(Server.people.set_has_left(room.cy_id, true))
    expect becomes_true(10s, () => tab.is_visible("0 of 2 to catch up"))
    expect not tab.has_text(css("article"), "Some attendance hasn't been marked")
  })
}

test "a viewpoint that's added later has to be heard too" {
  play(() => {
    room = set_up_gaps()
    wider = Edit.of(
      topic_details("Peat", ["Rewet", "Cut"]),
      topic_details("Peat", ["Rewet", "Cut", "Pay"]),
    )
    _ = room.admin.send(Server.topics.update(room.topic_id, wider))
    expect room.admin.send(Server.board.summaries())[0].standings == [:one_side, :waiting, :no_side]
    tab = room.admin.open_tab("/")
    expect tab.is_visible("2 of 3 to catch up")
    expect tab.texts(css(".alert.danger")) == ["No talk presents “Pay” before the discussion."]

    _ = room.admin.send(Server.talks.add(talk_details(room.topic_id, 3, "A fair price")))
    expect room.admin.send(Server.board.summaries())[0].standings
      == [:one_side, :some_sides, :no_side]
    expect becomes_true(10s, () => tab.is_visible("3 of 3 to catch up"))
    expect tab.count(css(".alert.danger")) == 0
  })
}

test "a discussion lists who is behind, what they've missed and where they sit" {
  play(() => {
    room = set_up_gaps()
    tab = room.admin.open_tab("/")
    tab.click("Peat")
    expect tab.texts(css(".reach :is(h2, p, .talk-text strong)"))
      == ["Rewet", "2 of 3 have heard it", "Bogs", "Cut", "1 of 3 have heard it", "Short"]
    expect tab.texts(css(".open-registers p"))
      == ["Bogs: 1 to mark", "Long: 1 to mark", "Short: 1 to mark"]
    expect tab.texts(css("figcaption")) == ["1 of 2 behind", "1 of 1 behind"]
    expect ["one_side", "caught_up", "no_side"].map(
      name => tab.attribute(css(".seat.{name}"), "transform") else ""
    ) == ["rotate(0)", "rotate(180)", "rotate(0)"]
    expect rows(tab) == ["ann|1|One side only|Cut|12", "cy|2|No side yet|Rewet; Cut|32"]

    tab.click("Show everyone")
    expect tab.texts(css("tbody a")) == ["ann", "cy", "bo"]
  })
}

// The programme, the board and the discussion's page each have to warn of just these viewpoints.
// This leaves the tab on the last of them.
fn expect_warnings(tab: BrowserTab, topic_id: Str, names: [Str]) {
  tab.visit("/programme")
  expect tab.texts(css(".viewpoint:has(.alert) h3")) == names.map(name => Text(name))
  for address in ["/discussions", "/discussions/{topic_id}"] {
    tab.visit(address)
    expect tab.texts(css(".alert.danger"))
      == names.map(name => Text("No talk presents “{name}” before the discussion."))
  }
}

test "a viewpoint is warned of unless one of its talks ends by the discussion's start" {
  set_time_limit(5m)
  play(() => {
    day = set_up_peat_day()
    (water_id, _) = day.add_water()

    // Each has a start, a length, and whether it ends by 14:00 on 21 March.
    times: [(Str, Int, Bool)] = [
      ("2027-02-27 10:00", 20, true), ("2027-03-21 13:00", 60, true),
      ("2027-03-21 13:40", 20, true), ("2027-03-21 13:01", 60, false),
      ("2027-03-21 13:41", 20, false), ("2027-03-21 13:59", 20, false),
      ("2027-03-21 14:00", 20, false), ("2028-01-01 10:00", 20, false),
    ]

    // Against gets no talk, or one by itself, or one along with all that follow it.
    from = each(0..=times.size)
    chosen = if from < times.size - 1 and each(true, false) {
      times[from..from + 1]
    } else {
      times[from..]
    }

    for (starts, minutes, _) in chosen {
      _ = day.admin.send(Server.talks.add(talk_details(water_id, 2, "Meters", minutes, starts)))
    }

    tab = day.admin.open_tab("/")
    expect_warnings(tab, water_id, if chosen.any(it => it.2) { [] } else { ["Against"] })

    // In time or not, a talk that's still to come puts nobody behind.
    if from > 0 {
      expect rows(tab) == ["ann|1|No side yet|For|20", "bo|1|No side yet|For|20"]
    }
  })
}

test "every viewpoint that can't be heard in time is named, even if nobody is behind" {
  play(() => {
    day = set_up_peat_day()
    for member_id in [day.ann_id, day.bo_id] { day.mark_present(member_id, [day.a, day.b]) }
    wider = topic_details("Peat", ["For", "Against", "Pay", "Wait"]).viewpoints
    day.edit_peat((edit it) => it.viewpoints = wider)
    _ = day.add_talk(3, "Too late", 20, "2027-03-20 15:00")
    tab = day.admin.open_tab("/")
    expect_warnings(tab, day.peat_id, ["Pay", "Wait"])
    expect tab.is_visible("Nobody has missed a viewpoint.")
  })
}

// The cells of the list of who is behind.
fn rows(tab: BrowserTab) -> List<Text> {
  tab.texts(css("tbody td")).chunks(5).map(cells => cells.join("|"))
}

test "the figures add up for an assembly of 99" {
  play(() => {
    assembly = sample_assembly()
    tab = assembly.secretariat.open_tab("/discussions/{assembly.peat_id}")

    // Of the places 0 to 98, 15 are multiples of 7, and 20 of 5, of which 3 are both. Two more
    // members missed both days.
    expect tab.texts(css(".legend li"))
      == ["15 One side only", "2 No side yet", "17 Missing a side", "65 Caught up"]
    expect tab.texts(css(".reach > p > strong")) == ["97", "82", "65"]
    expect tab.count(css(".seat")) == 99 and tab.count(css("figure")) == 11
  })
}

test "a discussion stays at the top of the board until its day is over" {
  play(() => {
    admin = signed_in("admin")
    for (title, discussion) in [
      ("Peat", "2027-03-02 10:00"), ("Rivers", "2027-02-28 23:00"), ("Hedges", "2027-03-01 08:00"),
    ] {
      _ = admin.send(
        Server.topics.add(topic_details(title, ["For", "Against"], discussion: discussion))
      )
    }

    expect admin.open_tab("/").texts(css("main h2"))
      == ["Hedges", "Peat", "Already discussed", "Rivers"]
  })
}

test "only the secretariat sees the board" {
  play(() => {
    room = set_up()
    for outsider in [copy room.ann, copy room.fay] {
      expect outsider.send(Server.board.summaries()) fails e and e.kind is :forbidden
      expect outsider.send(Server.board.discussion(room.topic_id)) fails e and e.kind is :forbidden
    }

    expect anonymous().send(Server.board.summaries()) fails e and e.kind is :signed_out
  })
}
