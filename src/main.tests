import test_tabs { BrowserTab, css, open_tab }
import server/scenarios { checkpoint, kill, start }
import ./attendance
import ./catching_up
import ./coverage { Standing }
import ./helpers { mailed_code, play, sign_in_by_form }
import ./peat_day { set_up_ann_and_cy_behind, set_up_two_tables }
import ./record { Presence }
import ./sample { Assembly, sample_assembly }
import ./talks

// `stet eval` runs its lines inside this. It doesn't look for a scene in helpers.tests, and with
// none here it would start the server with no settings, so that nobody could sign in.
fn play_for_eval(scene: fn()) { play(scene) }

test "the example in README.md runs as shown" with scenarios, test_tabs {
  play(() => {
    (tab, since) = (open_tab("/"), checkpoint())
    sign_in_by_form(tab, "admin", "a-password")
    tab.click("Programme")
    tab.click("Add a topic")
    tab.type("Topic", "Peat")
    tab.type("Day of the discussion", "2027-03-02")
    tab.type("Time", "14:00")
    tab.type("Viewpoint 1", "For")
    tab.type("Viewpoint 2", "Against")
    tab.click("Save topic")
    for (viewpoint, title, starts) in [("For", "Bogs", "10:00"), ("Against", "Turf", "11:00")] {
      tab.click("Add a talk for {viewpoint}")
      tab.type("Title", title)
      tab.type("Speaker", "Dr Walsh")
      tab.type("Day", "2027-02-28")
      tab.type("Starts at", starts)
      tab.type("Minutes", "20")
      tab.click("Save talk")
    }

    tab.click("People")
    tab.click("Invite someone")
    tab.type("Their email", "ann@example.com")
    tab.type("Their name", "Ann")
    tab.type("Joined on (optional)", "")
    tab.click("Send invitation")
    for label in ["Attendance", "Bogs", "Ann present", "All talks", "Turf", "Ann absent"] {
      tab.click(label)
    }

    tab.click("Discussions")
    expect tab.is_visible("1 of 1 to catch up")

    tab.visit("/reset#{mailed_code("ann", since)}")
    tab.type("Password", "another long password")
    tab.click("Set password")
    tab.click("Sign in with it")
    sign_in_by_form(tab, "ann", "another long password")
    expect tab.texts(css(".standing, .viewpoint.missed strong")) == ["One side only", "Turf"]
    tab.click("I've read Turf")
    expect tab.texts(css(".standing")) == ["Caught up"]
  })
}

type TalkIndex = Int where 0 <= it < 3
type Step = marked(TalkIndex, Presence?) | ticked(TalkIndex, Bool) | moved_table | restarted

// The talks are A, which is on one viewpoint, and B and C, which are on the other.
test "after any run of marks and ticks, the member and the board agree with a plain model" (
  steps: List<Step>,
) with scenarios {
  set_time_limit(5m)
  play(() => {
    day = set_up_ann_and_cy_behind()
    ids = [copy day.a, copy day.b, copy day.c]
    var was_there = [true, false, false], has_read = [false, false, false]
    for step in steps {
      match step {
        :marked(index, presence) => {
          day.admin.send(Server.attendance.mark(day.ann_id, ids[index], presence))
          was_there[index] = presence == :present
        }
        :ticked(index, is_read) => {
          day.ann.send(Server.catching_up.set_read(ids[index], is_read))
          has_read[index] = is_read
        }
        :moved_table => day.admin.send(Server.people.seat([day.ann_id], 2))
        :restarted => {
          kill()
          start([])
        }
      }
    }

    first_side = was_there[0] or has_read[0]
    second_side = was_there[1] or has_read[1] or was_there[2] or has_read[2]
    expected: Standing = match (first_side, second_side) {
      (true, true) => :caught_up
      (false, false) => :no_side
      else => :one_side
    }

    expect day.ann.send(Server.catching_up.mine()).topics[0].standing == expected
    expect day.standings() == [expected, :caught_up, :no_side]
  })
}

test "a correction never costs a member their reading, even if the server crashes or its disk fails"
    with scenarios {
  set_time_limit(5m)
  play(() => {
    day = set_up_two_tables()
    day.ann_reads(day.a)
    _ = simulate(() => day.fay.post_call(Server.attendance.mark(day.ann_id, day.a, :absent)))
    expect day.ann.send(Server.catching_up.mine()).topics[0].viewpoints[0].talks[0].is_read
  })
}

test "every screen fits a phone" with scenarios, test_tabs {
  set_time_limit(5m)
  play(() => {
    Assembly { secretariat, member, peat_id, screening_id, .. } = sample_assembly()
    talk_id = copy member.send(Server.talks.list())[0].id
    expect_to_fit(member.open_tab("/"), ["/record", "/programme", "/account"])
    expect_to_fit(secretariat.open_tab("/", browser: "office"), [
      "/discussions",
      "/discussions/{peat_id}",
      "/attendance",
      "/attendance/{talk_id}",
      "/screenings/{screening_id}",
      "/programme",
      "/people",
    ])
  })
}

fn expect_to_fit(tab: BrowserTab, addresses: [Str]) {
  tab.resize(360, 740)
  for address in addresses {
    tab.visit(address)
    expect tab.is_visible("Sign out") and not tab.overflows_horizontally(css("html"))
  }
}

test "pressing things at random doesn't break anyone's page" with scenarios, test_tabs {
  set_time_limit(5m)
  play(() => {
    day = set_up_ann_and_cy_behind()
    each(copy day.ann, copy day.fay, copy day.admin).open_tab("/").run_random_steps(30)
  })
}
