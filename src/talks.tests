import tasks
import test_tabs { BrowserTab, css }
import server/scenarios { TestClient, wait }
import ../share/clock { at }
import ./attendance
import ./catching_up
import ./helpers { invited, play, signed_in, talk_details, topic_details }
import ./peat_day { set_up_peat_day, set_up_two_tables }
import ./programme { WebAddress }
import ./roles { Role }
import ./topics

fn add_peat(admin: TestClient) -> Text {
  admin.send(Server.topics.add(topic_details("Peat", ["Rewet", "Cut", "Pay"])))
}

test "the secretariat lists a talk, files it under another topic and deletes it"
    with scenarios, test_tabs {
  play(() => {
    admin = signed_in("admin")
    _ = add_peat(admin)
    _ = admin.send(Server.topics.add(topic_details("Rivers", ["Dredge", "Rewild"])))
    tab = admin.open_tab("/programme")
    tab.click("Add a talk for Cut")
    tab.type("Title", "Turbary rights")
    tab.type("Speaker", "Pat Doyle")
    tab.type("Starts at", "10:15")
    tab.type("Minutes", "0")
    tab.click("Save talk")
    expect tab.is_visible("Enter its length in minutes, from 1 to 1,440.")
    tab.type("Minutes", "25")
    tab.type("Link to the transcript (optional)", "https://assembly.example/turbary")
    tab.click("Save talk")
    expect tab.is_visible("25 min · Sat 6 March, 10:15")
    expect tab.attribute("Transcript of Turbary rights", "href")
      == "https://assembly.example/turbary"
    expect tab.texts(css(".viewpoint:has(.talk-text) h3")) == ["Cut"]

    tab.click("Edit Turbary rights")
    tab.type("Topic", "Rivers")
    tab.type("Viewpoint", "Dredge")
    tab.click("Save talk")
    expect tab.texts(css(".viewpoint:has(.talk-text) h3")) == ["Dredge"]

    tab.click("Edit Turbary rights")
    tab.click("Delete talk")
    tab.click("Delete")
    expect not tab.is_visible("Turbary rights")
  })
}

test "choosing a talk's own topic again restores its viewpoint, and another topic has none chosen"
    with scenarios, test_tabs {
  play(() => {
    day = set_up_peat_day()
    day.mark_present(day.bo_id, [day.b, day.c])
    wind = topic_details("Wind", ["Onshore", "Offshore"], discussion: "2027-03-21 14:00")
    _ = day.admin.send(Server.topics.add(wind))
    (tab, listed) = (day.admin.open_tab("/programme"), day.admin.send(Server.talks.list()))
    tab.click("Edit B")
    tab.type("Topic", "Wind")
    tab.type("Topic", "Peat")
    tab.click("Save talk")
    expect not tab.is_visible("Edit the talk") and side_of(tab, "B") == ["Against"]
    expect day.standings() == [:no_side, :one_side]

    tab.click("Edit B")
    tab.type("Topic", "Wind")
    tab.click("Save talk")
    expect tab.count(css(".field-error")) == 1 and day.admin.send(Server.talks.list()) == listed
    tab.type("Viewpoint", "Offshore")
    tab.click("Save talk")
    expect side_of(tab, "B") == ["Offshore"]
  })
}

test "a topic from one person's form is never saved with a viewpoint from another's"
    with scenarios, test_tabs {
  play(() => {
    day = set_up_peat_day()
    _ = day.admin.send(Server.topics.add(topic_details("Wind", ["Onshore", "Offshore"])))
    tab = day.admin.open_tab("/programme")
    tab.click("Edit B")
    tab.type("Topic", "Wind")
    tab.type("Viewpoint", "Offshore")
    tab.set_network(:offline)
    day.edit_talk(day.b, (edit it) => it.viewpoint_id = 1)
    tab.click("Save talk")
    tab.set_network(:ok)
    wait(1m)
    expect side_of(tab, "B") == ["For"] and not tab.is_visible("Edit the talk")
  })
}

// The viewpoints that the programme shows the talk under.
fn side_of(tab: BrowserTab, title: Str) -> List<Text> {
  tab.texts(css(".viewpoint:has([aria-label='Edit {title}']) h3"))
}

// Both topics number their viewpoints from 1, so one that's left over would fit the other topic.
const filings: [(Str, [Str; 2])] = [("Peat", ["For", "Against"]), ("Wind", ["Onshore", "Offshore"])]

type Choice = Int where 0 <= it <= 1

type FormStep =
  | choose_topic(Choice)
  | choose_viewpoint(Choice)
  | save
  | cancel
  | reload
  | colleague_files(Choice, Choice)

test "whatever is done in a talk's form, it's only ever filed where the secretariat chose" (
  steps: [FormStep; 10],
) with scenarios, test_tabs {
  set_time_limit(5m)
  play(() => {
    admin = signed_in("admin")
    ids = filings.map(
      ((title, sides)) => admin.send(Server.topics.add(topic_details(title, sides)))
    )
    talk_id = admin.send(Server.talks.add(talk_details(ids[0], 2, "B")))
    tab = admin.open_tab("/programme")

    // Each is a topic and a viewpoint.
    var saved: (Int, Int) = (0, 1)
    var chosen: (Int, Int?) = (0, 1)
    for step in steps.map(it => it) + [FormStep.save] {
      if not tab.is_visible("Edit the talk") {
        tab.click("Edit B")
        chosen = (saved.0, saved.1)
      }

      match step {
        :choose_topic(topic) => if topic != chosen.0 {
          tab.type("Topic", filings[topic].0)
          chosen = (topic, if topic == saved.0 { some(saved.1) } else { none })
        }
        :choose_viewpoint(side) => {
          tab.type("Viewpoint", filings[chosen.0].1[side])
          chosen.1 = side
        }
        :save => {
          tab.click("Save talk")
          if chosen.1 is some(side) { saved = (chosen.0, side) }
          expect tab.is_visible("Edit the talk") == (chosen.1 is none)
        }
        :cancel => tab.click("Cancel")
        :reload => tab.reload()
        :colleague_files(topic, side) => {
          shown = talk_details(ids[saved.0], saved.1 + 1, "B")
          change = Edit.of(shown, talk_details(ids[topic], side + 1, "B"))
          _ = admin.send(Server.talks.update(talk_id, change))
          saved = (topic, side)
          wait(3s)
        }
      }

      expect admin.send(Server.talks.list()).map(talk => (talk.topic_id, talk.viewpoint_id))
        == [(ids[saved.0], saved.1 + 1)]
    }
  })
}

test "a talk always presents a viewpoint that's listed for its topic" with scenarios {
  play(() => {
    admin = signed_in("admin")
    (peat, listed) = (add_peat(admin), topic_details("Peat", ["Rewet", "Cut", "Pay"]))
    expect admin.send(Server.talks.add(talk_details(peat, 4, "Stray"))) fails e
      and e.message.contains("no longer listed")
    expect admin.send(Server.talks.add(talk_details("gone", 1, "Stray"))) fails e
      and e.kind is :not_found

    _ = admin.send(Server.talks.add(talk_details(peat, 3, "A fair price")))
    dropping = Edit.of(listed, topic_details("Peat", ["Rewet", "Cut"]))
    expect admin.send(Server.topics.update(peat, dropping)) fails e
      and e.message
        == "“A fair price” presents a viewpoint that you've removed. Move or delete that talk first."
    expect admin.send(Server.topics.delete(peat, Seen.of(listed))) fails e
      and e.message == "This topic still has talks. Move or delete them first."
  })
}

test "a transcript's link is refused if the page wouldn't show it" with scenarios {
  play(() => {
    admin = signed_in("admin")
    transcript = each(
      "https://reader:secret@assembly.example/bogs",
      `https://assembly.example/talks\bogs.pdf`,
      "https://assembly.example:port/bogs",
      "https://",
    )
    details = TalkDetails { ..talk_details(add_peat(admin), 1, "Bogs"), transcript }
    expect admin.send(Server.talks.add(details)) fails e and e.field == "transcript"
  })
}

test "a member or a facilitator can't change a talk" with scenarios {
  play(() => {
    admin = signed_in("admin")
    details = talk_details(add_peat(admin), 1, "Bogs as sponges")
    id = admin.send(Server.talks.add(details))
    (ann, _) = invited("ann", each(Role.member, Role.facilitator))
    expect ann.send(Server.talks.add(details)) fails e and e.kind is :forbidden
    expect ann.send(Server.talks.update(id, Edit.of(details, details))) fails e
      and e.kind is :forbidden
    expect ann.send(Server.talks.delete(id, Seen.of(details))) fails e and e.kind is :forbidden
  })
}

test "a talk that someone has attended or read can be corrected, but not deleted or put off"
    with scenarios {
  play(() => {
    day = set_up_two_tables()
    if each(true, false) { day.ann_reads(day.a) } else { day.mark_present(day.ann_id, [day.a]) }

    expect day.edit_talk(day.a, (edit it) => it.starts = at("2027-03-20 10:00")) fails e
      and e.message.contains("so it can't be moved to a time that's still to come.")
    expect day.delete_talk(day.a) fails e
      and e.message == "ann has attended or read this talk, so it can't be deleted."

    // Ann is then credited with the viewpoint that the talk really presented.
    day.edit_talk(day.a, (edit it) => it.viewpoint_id = 2)
    viewpoints = day.ann.send(Server.catching_up.mine()).topics[0].viewpoints
    expect viewpoints[0].hearing is :no_talk and viewpoints[1].hearing is :heard(_)
  })
}

test "a talk that's put off starts again with a clean register" with scenarios {
  play(() => {
    day = set_up_two_tables()
    day.mark_absent(day.ann_id, [day.a])
    day.edit_talk(day.a, (edit it) => it.starts = at("2027-03-20 10:00"))
    expect day.fay.send(Server.attendance.register(day.a)).lines[0].presence is none
  })
}

test "if a talk is deleted just as someone hears it, one of the two is refused" with scenarios {
  play(() => {
    (day, is_tick) = (set_up_peat_day(), each(true, false))
    clients = [copy day.admin, if is_tick { copy day.ann } else { copy day.fay }]
    racing = [
      Server.talks.delete(day.a, Seen.of(day.saved_talk(day.a))),
      if is_tick {
        Server.catching_up.set_read(day.a, true)
      } else {
        Server.attendance.mark(day.ann_id, day.a, :present)
      },
    ]
    statuses =
      simulate(only: [], () => tasks.map_index(2, i => clients[i].post_call(racing[i]).status()))
    hearing = copy day.ann.send(Server.catching_up.mine()).topics[0].viewpoints[0].hearing
    expect (statuses == [200, 404] and hearing is :no_talk)
      or (statuses == [400, 200] and hearing is :heard(_))
  })
}

test "if a viewpoint is removed just as it gets a talk, one of the two is refused" with scenarios {
  play(() => {
    (admin, colleague) = (signed_in("admin"), signed_in("admin"))
    peat = add_peat(admin)
    dropping = Edit.of(
      topic_details("Peat", ["Rewet", "Cut", "Pay"]),
      topic_details("Peat", ["Rewet", "Cut"]),
    )
    statuses = simulate(only: [], () => tasks.map_index(2, i => if i == 0 {
      admin.post_call(Server.topics.update(peat, dropping)).status()
    } else {
      colleague.post_call(Server.talks.add(talk_details(peat, 3, "A fair price"))).status()
    }))

    viewpoints = admin.send(Server.topics.list())[0].viewpoints.size
    counts = (viewpoints, admin.send(Server.talks.list()).size)
    expect (statuses == [200, 400] and counts == (2, 0))
      or (statuses == [400, 200] and counts == (3, 1))
  })
}

expect WebAddress.of("javascript:alert(1)") is none
