import calls { Edit }
import tasks
import test_tabs { BrowserTab, css }
import time
import server/scenarios { anonymous, becomes_true, checkpoint, kill, start, wait }
import ./catching_up
import ./helpers { invited, listed, mailed_code, play, signed_in, wait_until }
import ./peat_day { PeatDay, set_up_peat_day, set_up_two_tables }
import ./people { PersonDetails }
import ./reset

with scenarios

// Ann's, Bo's and Cy's, as the secretariat sees them.
fn marks_for_a(day: PeatDay) -> List<Presence?> {
  day.admin.send(Server.attendance.register(day.a)).lines.map(line => line.presence)
}

test "a facilitator marks only their own table, and a member marks nobody" {
  play(() => {
    day = set_up_two_tables()
    PeatDay { fay, ann, ann_id, a, .. } = day
    cy_id = day.id_of("cy")
    expect fay.send(Server.attendance.register(a)).lines.map(line => line.name) == ["ann", "bo"]
    expect fay.send(Server.attendance.mark(cy_id, a, :present)) fails e and e.kind is :forbidden
    expect fay.send(Server.attendance.mark_rest_present(a, [ann_id, cy_id])) fails e
      and e.kind is :forbidden
    expect ann.send(Server.attendance.mark(ann_id, a, :present)) fails e and e.kind is :forbidden
    expect ann.send(Server.attendance.mark_rest_present(a, [ann_id])) fails e
      and e.kind is :forbidden
    expect ann.send(Server.attendance.register(a)) fails e and e.kind is :forbidden
    expect ann.send(Server.attendance.progress()) fails e and e.kind is :forbidden
    expect anonymous().send(Server.attendance.register(a)) fails e and e.kind is :signed_out
    expect marks_for_a(day) == [none, none, none]
  })
}

test "a facilitator who has no table doesn't get the members who have none" {
  play(() => {
    (day, (gus, _), (_, di_id)) = (set_up_two_tables(), invited("gus", :facilitator), invited("di"))
    expect gus.send(Server.attendance.register(day.a)).lines.is_empty()
    expect gus.send(Server.attendance.mark(di_id, day.a, :present)) fails e and e.kind is :forbidden
  })
}

test "a register is in order of name, whatever the case or the accents" {
  play(() => {
    day = set_up_two_tables()
    _ = day.admin.send(Server.people.invite_members("Dara, d@example.com\nÁine, a@example.com"))
    expect day.admin.send(Server.attendance.register(day.a)).lines.map(line => line.name)
      == ["Áine", "ann", "bo", "cy", "Dara"]
  })
}

test "a member who moves table takes their marks with them" {
  play(() => {
    day = set_up_two_tables()
    day.mark_present(day.ann_id, [day.a])
    day.admin.send(Server.people.seat([day.ann_id], 2))
    expect day.fay.send(Server.attendance.mark(day.ann_id, day.a, :absent)) fails e
      and e.message == "That member isn't at your table now."
    expect marks_for_a(day) == [:present, none, none]
  })
}

test "a register opens when its talk begins" {
  play(() => {
    day = set_up_two_tables()
    talk_id = day.add_talk(2, "D", 20, "2027-03-13 11:00")
    for call in [
      Server.attendance.mark(day.ann_id, talk_id, :present),
      Server.attendance.mark_rest_present(talk_id, [day.bo_id]),
    ] {
      expect day.fay.send(call) fails e
        and e.message == "That talk doesn't begin until Sat 13 March, 11:00."
    }

    wait(1h)
    day.mark_present(day.ann_id, [talk_id])
  })
}

test "marking the rest present never overwrites an absence that's marked at the same time" {
  play(() => {
    day = set_up_two_tables()
    simulate(only: [], () => {
      clients = [copy day.fay, copy day.admin]
      racing = [
        Server.attendance.mark_rest_present(day.a, [day.ann_id, day.bo_id]),
        Server.attendance.mark(day.bo_id, day.a, :absent),
      ]
      statuses = tasks.map_index(2, i => clients[i].post_call(racing[i]).status())
      expect statuses == [200, 200] and marks_for_a(day) == [:present, :absent, none]
    })
  })
}

test "a mark that's sent again after a restart doesn't undo a later correction" {
  play(() => {
    day = set_up_two_tables()
    same_call = day.fay.with_header("idempotency-key", "first-mark")
    same_call.send(Server.attendance.mark(day.ann_id, day.a, :absent))
    day.admin.send(Server.attendance.mark(day.ann_id, day.a, :present))
    kill()
    start([])
    same_call.send(Server.attendance.mark(day.ann_id, day.a, :absent))
    expect marks_for_a(day) == [:present, none, none]
  })
}

// ## Through the page

test "a facilitator marks an absence, then everyone else, and clears a mistake" with test_tabs {
  play(() => {
    day = set_up_two_tables()
    tab = day.fay.open_tab("/")
    expect tab.texts(css("h1, .registers h2, .badge"))
      == ["Attendance at table 1", "To mark", "2 to mark", "2 to mark", "2 to mark"]
    tab.click("A")
    tab.click("bo absent")
    tab.click("Mark the rest present: Table 1")
    expect marks_for_a(day) == [:present, :absent, none]
    expect tab.is_visible("1 of 2 present") and tab.is_visible("All marked")
    expect tab.texts(css("li small")) == ["Marked by fay", "Marked by fay"]

    tab.click("All talks")
    expect tab.texts(css(".registers :is(h2, a)")) == ["To mark", "C", "B", "Done", "A"]
    expect tab.is_visible("1 present, 1 absent")
    tab.click("A")
    tab.click("bo absent")
    expect marks_for_a(day) == [:present, none, none]
  })
}

test "a facilitator is told if they have no table, or nobody sits at it" with test_tabs {
  play(() => {
    (day, (gus, gus_id)) = (set_up_peat_day(), invited("gus", :facilitator))
    tab = gus.open_tab("/")
    expect tab.is_visible("You haven't been given a table yet. Ask the secretariat for one.")
    day.admin.send(Server.people.seat([gus_id], 3))
    tab.visit("/attendance/{day.a}")
    expect tab.is_visible("There are no members for you to mark yet.")
  })
}

test "the secretariat's register has every table, and follows the facilitators' marks"
    with test_tabs {
  play(() => {
    day = set_up_two_tables()
    tab = day.admin.open_tab("/attendance/{day.a}")
    day.fay.send(Server.attendance.mark_rest_present(day.a, [day.ann_id, day.bo_id]))
    expect becomes_true(10s, () => tab.is_visible("2 of 2 present"))
    expect tab.texts(css("article hgroup > *"))
      == ["Table 1", "2 of 2 present", "Table 2", "0 of 1 present"]
    tab.click("All talks")
    expect tab.is_visible("2 present, 0 absent") and tab.is_visible("1 to mark")
  })
}

test "a register that's open on a phone unlocks when the talk begins" with test_tabs {
  play(() => {
    day = set_up_two_tables()
    talk_id = day.add_talk(2, "D", 20, "2027-03-13 10:05")
    tab = day.fay.open_tab("/attendance/{talk_id}")
    expect tab.is_disabled("ann present")
      and tab.is_visible("This register opens when the talk begins.")
    expect becomes_true(6m, () => tab.is_enabled("ann present"))
  })
}

test "a mark shows at once, and goes back if it can't be saved" with test_tabs {
  play(() => {
    day = set_up_two_tables()
    tab = day.fay.open_tab("/attendance/{day.a}")
    tab.set_network(:offline)
    tab.click("ann present")
    expect tab.attribute("ann present", "aria-pressed") == "true"
    wait(1m)
    expect tab.attribute("ann present", "aria-pressed") == "false"
    expect tab.has_text(css("body"), "The server can't be reached")
  })
}

test "marking the rest present leaves out an absence that's still being saved" with test_tabs {
  play(() => {
    day = set_up_two_tables()
    tab = day.fay.open_tab("/attendance/{day.a}")
    tab.set_network(:offline)
    tab.click("ann absent")
    wait(29s)
    tab.click(css(".table-register header button"))

    // The page gives up on the absence after 30 seconds, and is still trying the other call.
    wait(3s)
    tab.set_network(:ok)
    wait(1m)
    expect marks_for_a(day) == [none, :present, none]
  })
}

type Press = mark(Presence) | mark_rest

// What the facilitator sees beside Ann's name.
fn anns_buttons(tab: BrowserTab) -> Presence? {
  Presence.all.first_where(it => tab.attribute("ann {it.name}", "aria-pressed") == "true")
}

// Returns the mark that they mean Ann to have, going by what they see.
fn press(tab: BrowserTab, pressed: Press) -> Presence? {
  shown = anns_buttons(tab)
  match pressed {
    :mark(presence) => {
      tab.click("ann {presence.name}")
      if shown == presence { none } else { presence }
    }
    :mark_rest => {
      tab.click(css(".table-register header button"))
      shown else :present
    }
  }
}

test "whichever presses an outage loses, a member only gets a mark that was meant for them"
    with test_tabs {
  set_time_limit(5m)
  presses: [Press] = [:mark(:present), :mark(:absent), :mark_rest]
  (saved, first, second) =
    (each(none, some(Presence.present), some(Presence.absent)), each(presses), each(presses))
  is_first_lost = each(false, true)
  play(() => {
    day = set_up_two_tables()
    day.fay.send(Server.attendance.mark(day.ann_id, day.a, saved))
    tab = day.fay.open_tab("/attendance/{day.a}")
    tab.set_network(:offline)
    _ = press(tab, first)
    wait(if is_first_lost { 29s } else { 1s })
    meant_last = press(tab, second)
    wait(3s)
    tab.set_network(:ok)
    wait(1m)

    mark = marks_for_a(day)[0]
    expect anns_buttons(tab) == mark
    expect mark == meant_last or (is_first_lost and mark == saved)
  })
}

// ## Late joiners

test "a replacement reopens no register, and still has to hear every side" with test_tabs {
  play(() => {
    day = set_up_peat_day()
    for id in [day.ann_id, day.bo_id] { day.mark_present(id, [day.a, day.b, day.c]) }
    (office, since) = (day.admin.open_tab("/people", browser: "office"), checkpoint())
    office.click("Invite someone")
    office.type("Their name", "Cy")
    office.type("Their email", "cy@example.com")
    office.type("Their table (optional)", "1")
    office.click("Send invitation")
    anonymous().send(Server.reset.set_password(mailed_code("cy", since), "a-password"))

    phone = day.fay.open_tab("/attendance", browser: "phone")
    expect phone.texts(css(".registers :is(h2, a, .badge)")) == ["Done", "C", "B", "A"]
    for talk_id in [day.a, day.b, day.c] {
      phone.visit("/attendance/{talk_id}")
      expect phone.texts(css("li small")) == ["Marked by fay", "Marked by fay", "Joined later"]
      expect phone.is_visible("All marked")
    }

    office.visit("/discussions")
    expect office.is_visible("1 of 3 to catch up") and office.count(css(".alert")) == 0
    office.click("Peat")
    expect office.texts(css("tbody a")) == ["Cy"] and office.count(css(".alert")) == 0

    tab = signed_in("cy").open_tab("/")
    expect tab.texts(css(".standing, .viewpoint.missed strong")) == ["No side yet", "A", "C"]
    expect tab.count(css(".unmarked")) == 0
    tab.click("Every talk on Peat")
    expect tab.texts(css(".presence")) == ["Joined later", "Joined later", "Joined later"]
  })
}

fn set_cys_day(day: PeatDay, day_in_march: Int) {
  cy = listed(day.admin, "cy")
  joined = PersonDetails { ..cy.details, joined_on: time.Date.of(2027, 3, day_in_march) }
  _ = day.admin.send(Server.people.update(cy.id, Edit.of(cy.details, joined)))
}

test "marking all present skips someone who joined after the talk's day, even from an older page" {
  play(() => {
    (day, _) = (set_up_peat_day(), invited("cy", :member, 1))
    as_drawn = day.fay.send(Server.attendance.register(day.a)).lines.map(line => line.member_id)
    (joined_on, cys_mark) = each((7, none), (6, some(Presence.present)))
    set_cys_day(day, joined_on)
    day.fay.send(Server.attendance.mark_rest_present(day.a, as_drawn))
    expect marks_for_a(day) == [:present, :present, cys_mark]
  })
}

test "a late joiner can be marked singly, and changing their day alters no mark or tick"
    with test_tabs {
  play(() => {
    (day, (cy, _)) = (set_up_peat_day(), invited("cy", :member, 1))
    set_cys_day(day, 7)
    phone = day.fay.open_tab("/attendance/{day.a}")
    phone.click("Mark the rest present: Table 1")
    expect marks_for_a(day) == [:present, :present, none]
    phone.click("cy present")
    expect phone.texts(css("li small")) == ["Marked by fay", "Marked by fay", "Marked by fay"]

    cy.send(Server.catching_up.set_read(day.c, true))
    before = cy.send(Server.catching_up.mine())
    set_cys_day(day, 13)
    expect before.topics[0].standing is :caught_up and cy.send(Server.catching_up.mine()) == before
  })
}

// ## Members who came to a table once the talk had ended

// Pastes one line into the list's form. Its day is left alone unless one is given.
fn paste_in(day: PeatDay, line: Str, joined_on: Str? = none) {
  office = day.admin.open_tab("/people", browser: "office")
  office.click("Invite a list")
  office.type("Members", line)
  if joined_on is some(typed) { office.type("Joined on (optional)", typed) }
  office.click("Send invitations")
  expect office.is_visible("Invitations are on their way to 1 member.")
  office.close()
}

// The names of those who are marked present, at any table.
fn present_at(day: PeatDay, talk_id: Str) -> List<Text> {
  lines = day.admin.send(Server.attendance.register(talk_id)).lines
  lines.filter(line => line.presence == :present).map(line => line.name)
}

test "there's no button to mark those who were moved, brought back or pasted in since the talk"
    with test_tabs {
  play(() => {
    day = set_up_two_tables("2027-03-05 10:00")
    cy_id = day.id_of("cy")
    day.admin.send(Server.people.set_has_left(day.bo_id, true))
    wait_until("2027-03-06 13:00")
    day.mark_present(day.ann_id, [day.a, day.b])

    wait_until("2027-03-13 10:00")
    day.admin.send(Server.people.set_has_left(day.bo_id, false))
    day.admin.send(Server.people.seat([cy_id], 1))
    paste_in(day, "di, di@example.com, 1")
    phone = day.fay.open_tab("/attendance")
    for talk_id in [day.b, day.a] {
      phone.visit("/attendance/{talk_id}")
      expect phone.texts(css("li small"))
        == ["Marked by fay", "Not marked", "Not marked", "Joined later"]
      expect phone.count(css(".table-register header :is(button, .badge)")) == 0
    }

    expect day.standings() == [:caught_up, :no_side, :no_side, :no_side]
    phone.click("cy present")
    expect day.standings() == [:caught_up, :no_side, :one_side, :no_side]

    next = day.add_talk(1, "D", 20, "2027-03-14 10:00")
    phone.close()
    wait_until("2027-03-14 10:30")
    day.fay.open_tab("/attendance/{next}").click("Mark all present: Table 1")
    expect present_at(day, next) == ["ann", "bo", "cy", "di"]
  })
}

test "a member who moved away and back is still to mark, on every screen" with test_tabs {
  play(() => {
    day = set_up_peat_day()
    day.mark_present(day.ann_id, [day.a, day.b, day.c])
    for table_number in [2, 1] {
      day.admin.send(Server.people.seat([day.bo_id], table_number))
    }

    phone = day.fay.open_tab("/attendance")
    expect phone.texts(css(".registers :is(h2, a, .badge)"))
      == ["To mark", "C", "1 to mark", "B", "1 to mark", "A", "1 to mark"]
    phone.click("A")
    expect phone.is_visible("1 of 2 present") and not phone.is_visible("All marked")
    expect phone.count(css(".table-register header button")) == 0

    office = day.admin.open_tab("/discussions/{day.peat_id}")
    expect office.texts(css(".open-registers p"))
      == ["A: 1 to mark", "B: 1 to mark", "C: 1 to mark"]

    caveat = "Attendance hasn't been marked for every talk on this viewpoint, so this may change."
    expect signed_in("bo").open_tab("/").texts(css(".viewpoint :is(h3, .unmarked)"))
      == ["For", caveat, "Against", caveat]
  })
}

test "marking the rest present includes a member who moved in the talk's last minute, and no later"
    with test_tabs {
  play(() => {
    day = set_up_two_tables("2027-03-06 09:00")
    cy_id = day.id_of("cy")
    (moved_at, button, marked) =
      each(("10:19", "Mark all present", "ann bo cy"), ("10:20", "Mark the rest present", "ann bo"))
    wait_until("2027-03-06 {moved_at}")
    day.admin.send(Server.people.seat([cy_id], 1))
    wait_until("2027-03-06 10:30")
    day.fay.open_tab("/attendance/{day.a}").click("{button}: Table 1")
    expect present_at(day, day.a).join(" ") == marked
  })
}

test "a page that was drawn before a member moved doesn't mark them, even after a restart" {
  play(() => {
    day = set_up_two_tables("2027-03-06 09:00")
    cy_id = day.id_of("cy")
    as_drawn: List<Text> = [cy_id, invited("di", :member, 2).1]
    wait_until("2027-03-06 10:20")
    day.admin.send(Server.people.seat([cy_id], 1))
    kill()
    start([])
    day.admin.send(Server.attendance.mark_rest_present(day.a, as_drawn))
    expect present_at(day, day.a) == ["di"]
  })
}

test "becoming a member leaves someone out, but a new name, the same table or an invitation doesn't"
    with test_tabs {
  play(() => {
    day = set_up_peat_day()
    (ann, fay) = (listed(day.admin, "ann"), listed(day.admin, "fay"))
    renamed = Edit.of(ann.details, PersonDetails { ..ann.details, name: "Anne" })
    _ = day.admin.send(Server.people.update(ann.id, renamed))
    day.admin.send(Server.people.seat([ann.id], 1))
    paste_in(day, "Ed, ed@example.com, 1", joined_on: "")
    made_member = Edit.of(fay.details, PersonDetails { ..fay.details, role: :member })
    _ = day.admin.send(Server.people.update(fay.id, made_member))

    day.admin.open_tab("/attendance/{day.a}").click("Mark the rest present: Table 1")
    expect present_at(day, day.a) == ["Anne", "bo", "Ed"]
  })
}
