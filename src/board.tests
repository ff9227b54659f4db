import test_tabs { BrowserTab, css }
import server/scenarios { anonymous, becomes_true }
import ./helpers { play, signed_in, talk_details, topic_details }
import ./peat_day { set_up_ann_and_cy_behind, set_up_peat_day, set_up_two_tables }
import ./people
import ./sample { sample_assembly }
import ./talks
import ./topics

with scenarios, test_tabs

test "a new assembly's board says how to begin" {
  play(() => {
    expect signed_in("admin").open_tab("/").is_visible("Set up your assembly")
  })
}

test "the board counts who is behind, and follows a member's reading" {
  play(() => {
    day = set_up_ann_and_cy_behind()
    tab = day.admin.open_tab("/")
    expect tab.texts(css(".figure, .legend li"))
      == ["2 of 3 to catch up", "1 One side only", "1 No side yet", "1 Caught up"]
    expect tab.has_text(css("article"), "Some attendance hasn't been marked")

    day.ann_reads(day.b)
    expect becomes_true(10s, () => tab.is_visible("1 of 3 to catch up"))
    expect tab.texts(css(".legend li")) == ["1 No side yet", "2 Caught up"]
    expect tab.attribute(css(".standing-bar .caught_up"), "style") == "flex-grow: 2;"

    // Someone who has left isn't counted, and nor are their missing marks.
    day.admin.send(Server.people.set_has_left(day.id_of("cy"), true))
    expect becomes_true(10s, () => tab.is_visible("0 of 2 to catch up"))
    expect not tab.has_text(css("article"), "Some attendance hasn't been marked")
  })
}

test "a viewpoint that's added later has to be heard too" {
  play(() => {
    day = set_up_ann_and_cy_behind()
    wider = topic_details("Peat", ["For", "Against", "Pay"]).viewpoints
    day.edit_peat((edit it) => it.viewpoints = wider)
    expect day.standings() == [:one_side, :waiting, :no_side]
    tab = day.admin.open_tab("/")
    expect tab.is_visible("2 of 3 to catch up")
    expect tab.texts(css(".alert.danger")) == ["No talk presents “Pay” before the discussion."]

    _ = day.add_talk(3, "A fair price", 20, "2027-03-06 14:00")
    expect day.standings() == [:one_side, :some_sides, :no_side]
    expect becomes_true(10s, () => tab.is_visible("3 of 3 to catch up"))
    expect tab.count(css(".alert.danger")) == 0
  })
}

test "a discussion lists who is behind, what they've missed and where they sit" {
  play(() => {
    day = set_up_ann_and_cy_behind()
    tab = day.admin.open_tab("/")
    tab.click("Peat")
    expect tab.texts(css(".reach :is(h2, p, .talk-text strong)"))
      == ["For", "2 of 3 have heard it", "A", "Against", "1 of 3 have heard it", "C"]
    expect tab.texts(css(".open-registers p")) == ["A: 1 to mark", "B: 1 to mark", "C: 1 to mark"]
    expect tab.texts(css("figcaption")) == ["1 of 2 behind", "1 of 1 behind"]
    expect ["one_side", "caught_up", "no_side"].map(
      name => tab.attribute(css(".seat.{name}"), "transform") else ""
    ) == ["rotate(0)", "rotate(180)", "rotate(0)"]
    expect rows(tab) == ["ann|1|One side only|Against|10", "cy|2|No side yet|For; Against|30"]

    tab.click("Show everyone")
    expect tab.texts(css("tbody a")) == ["ann", "cy", "bo"]
  })
}

// The programme, the board and the discussion's page each have to warn of just these viewpoints.
// This leaves the tab on the last of them.
fn expect_warnings(tab: BrowserTab, topic_id: Str, names: [Str]) {
  tab.visit("/programme")
  expect tab.texts(css(".viewpoint:has(.alert) h3")) == names.map(name => Text(name))
  for address in ["/discussions", "/discussions/{topic_id}"] {
    tab.visit(address)
    expect tab.texts(css(".alert.danger"))
      == names.map(name => Text("No talk presents “{name}” before the discussion."))
  }
}

test "a viewpoint is warned of unless one of its talks ends by the discussion's start" {
  set_time_limit(5m)
  play(() => {
    day = set_up_peat_day()
    (water_id, _) = day.add_water()

    // Each has a start, a length, and whether it ends by 14:00 on 21 March.
    times: [(Str, Int, Bool)] = [
      ("2027-02-27 10:00", 20, true), ("2027-03-21 13:00", 60, true),
      ("2027-03-21 13:40", 20, true), ("2027-03-21 13:01", 60, false),
      ("2027-03-21 13:41", 20, false), ("2027-03-21 13:59", 20, false),
      ("2027-03-21 14:00", 20, false), ("2028-01-01 10:00", 20, false),
    ]

    // Against gets no talk, or one by itself, or one along with all that follow it.
    from = each(0..=times.size)
    chosen = if from < times.size - 1 and each(true, false) {
      times[from..from + 1]
    } else {
      times[from..]
    }

    for (starts, minutes, _) in chosen {
      _ = day.admin.send(Server.talks.add(talk_details(water_id, 2, "Meters", minutes, starts)))
    }

    tab = day.admin.open_tab("/")
    expect_warnings(tab, water_id, if chosen.any(it => it.2) { [] } else { ["Against"] })

    // In time or not, a talk that's still to come puts nobody behind.
    if from > 0 {
      expect rows(tab) == ["ann|1|No side yet|For|20", "bo|1|No side yet|For|20"]
    }
  })
}

test "every viewpoint that can't be heard in time is named, even if nobody is behind" {
  play(() => {
    day = set_up_peat_day()
    for member_id in [day.ann_id, day.bo_id] { day.mark_present(member_id, [day.a, day.b]) }
    wider = topic_details("Peat", ["For", "Against", "Pay", "Wait"]).viewpoints
    day.edit_peat((edit it) => it.viewpoints = wider)
    _ = day.add_talk(3, "Too late", 20, "2027-03-20 15:00")
    tab = day.admin.open_tab("/")
    expect_warnings(tab, day.peat_id, ["Pay", "Wait"])
    expect tab.is_visible("Nobody has missed a viewpoint.")
  })
}

// The cells of the list of who is behind.
fn rows(tab: BrowserTab) -> List<Text> {
  tab.texts(css("tbody td")).chunks(5).map(cells => cells.join("|"))
}

test "the figures add up for an assembly of 99" {
  play(() => {
    assembly = sample_assembly()
    tab = assembly.secretariat.open_tab("/discussions/{assembly.peat_id}")

    // Of the places 0 to 98, 15 are multiples of 7, and 20 of 5, of which 3 are both. Two more
    // members missed both days.
    expect tab.texts(css(".legend li"))
      == ["15 One side only", "2 No side yet", "17 Missing a side", "65 Caught up"]
    expect tab.texts(css(".reach > p > strong")) == ["97", "82", "65"]
    expect tab.count(css(".seat")) == 99 and tab.count(css("figure")) == 11
  })
}

test "a discussion stays at the top of the board until its day is over" {
  play(() => {
    admin = signed_in("admin")
    for (title, discussion) in [
      ("Peat", "2027-03-02 10:00"), ("Rivers", "2027-02-28 23:00"), ("Hedges", "2027-03-01 08:00"),
    ] {
      _ = admin.send(
        Server.topics.add(topic_details(title, ["For", "Against"], discussion: discussion))
      )
    }

    expect admin.open_tab("/").texts(css("main h2"))
      == ["Hedges", "Peat", "Already discussed", "Rivers"]
  })
}

test "only the secretariat sees the board" {
  play(() => {
    day = set_up_two_tables()
    for outsider in [copy day.ann, copy day.fay] {
      expect outsider.send(Server.board.summaries()) fails e and e.kind is :forbidden
      expect outsider.send(Server.board.discussion(day.peat_id)) fails e and e.kind is :forbidden
    }

    expect anonymous().send(Server.board.summaries()) fails e and e.kind is :signed_out
  })
}
