import test_tabs { BrowserTab, css }
import server/scenarios { kill, start }
import ./attendance { set_up }
import ./board { set_up_gaps }
import ./catching_up
import ./coverage { Standing }
import ./helpers { play }
import ./record { Presence }
import ./sample { Assembly, sample_assembly }
import ./talks

type TalkIndex = Int where 0 <= it < 3
type Step = marked(TalkIndex, Presence?) | ticked(TalkIndex, Bool) | moved_table | restarted

// The first talk is for one viewpoint, and the other two are for the other.
test "after any run of marks and ticks, the member and the board agree with a plain model" (
  steps: List<Step>,
) with scenarios {
  set_time_limit(5m)
  play(() => {
    room = set_up_gaps()
    ids = room.ann.send(Server.talks.list()).map(talk => talk.id)
    var was_there = [true, false, false], has_read = [false, false, false]
    for step in steps {
      match step {
        :marked(index, presence) => {
          room.admin.send(Server.attendance.mark(room.ann_id, ids[index], presence))
          was_there[index] = presence == :present
        }
        :ticked(index, is_read) => {
          room.ann.send(Server.catching_up.set_read(ids[index], is_read))
          has_read[index] = is_read
        }
        :moved_table => room.admin.send(Server.people.seat([room.ann_id], 2))
        :restarted => {
          kill()
          start([])
        }
      }
    }

    first_side = was_there[0] or has_read[0]
    second_side = was_there[1] or has_read[1] or was_there[2] or has_read[2]
    expected: Standing = match (first_side, second_side) {
      (true, true) => :caught_up
      (false, false) => :no_side
      else => :one_side
    }

    expect room.ann.send(Server.catching_up.mine()).topics[0].standing == expected
    expect room.admin.send(Server.board.summaries())[0].standings
      == [expected, :caught_up, :no_side]
  })
}

test "a correction never costs a member their reading, even if the server crashes or its disk fails"
    with scenarios {
  set_time_limit(5m)
  play(() => {
    room = set_up()
    room.ann.send(Server.catching_up.set_read(room.talk_id, true))
    _ = simulate(
      () => room.fay.post_call(Server.attendance.mark(room.ann_id, room.talk_id, :absent))
    )
    expect room.ann.send(Server.catching_up.mine()).topics[0].viewpoints[0].talks[0].is_read
  })
}

test "every screen fits a phone" with scenarios, test_tabs {
  set_time_limit(5m)
  play(() => {
    Assembly { secretariat, member, peat_id, screening_id, .. } = sample_assembly()
    talk_id = copy member.send(Server.talks.list())[0].id
    expect_to_fit(member.open_tab("/"), ["/record", "/programme", "/account"])
    expect_to_fit(secretariat.open_tab("/", browser: "office"), [
      "/discussions",
      "/discussions/{peat_id}",
      "/attendance",
      "/attendance/{talk_id}",
      "/screenings/{screening_id}",
      "/programme",
      "/people",
    ])
  })
}

fn expect_to_fit(tab: BrowserTab, addresses: [Str]) {
  tab.resize(360, 740)
  for address in addresses {
    tab.visit(address)
    expect tab.is_visible("Sign out") and not tab.overflows_horizontally(css("html"))
  }
}

test "pressing things at random doesn't break anyone's page" with scenarios, test_tabs {
  set_time_limit(5m)
  play(() => {
    room = set_up_gaps()
    each(copy room.ann, copy room.fay, copy room.admin).open_tab("/").run_random_steps(30)
  })
}
