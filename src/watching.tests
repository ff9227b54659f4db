import calls { Edit }
import tasks
import test_tabs { BrowserTab, css }
import server/scenarios { TestClient, becomes_true, kill, start, wait }
import ../share/clock { at }
import ./attendance
import ./catching_up
import ./helpers { listed, play, screening_details, signed_in, wait_until }
import ./peat_day { set_up_ann_and_di_behind }
import ./people { PersonDetails }

with scenarios

test "only the secretariat opens or marks a screening's register, and only for a member" {
  play(() => {
    day = set_up_ann_and_di_behind()
    (id, di_id) = (day.add_screening([day.c, day.a]), day.id_of("di"))
    wait_until("2027-03-20 09:30")
    for outsider in [copy day.fay, copy day.ann] {
      expect outsider.send(Server.watching.register(id)) fails e and e.kind is :forbidden
      expect outsider.send(Server.watching.mark_all_begun(day.ann_id, id)) fails e
        and e.kind is :forbidden
      for is_watched in [true, false] {
        expect outsider.send(Server.watching.mark(day.ann_id, id, day.c, is_watched)) fails e
          and e.kind is :forbidden
      }
    }

    expect day.admin.send(Server.watching.mark(di_id, id, day.b, true)) fails e
      and e.message == "That talk is no longer in this screening."
    day.admin.send(Server.people.set_has_left(di_id, true))
    expect day.admin.send(Server.watching.register(id)).viewers.map(it => it.name) == ["ann", "bo"]
    expect day.admin.send(Server.watching.mark_all_begun(di_id, id)) fails e
      and e.message == "That person is no longer a member."
  })
}

test "each replay is marked from its own start, and counts as attending its talk" {
  play(() => {
    day = set_up_ann_and_di_behind()
    (id, di_id) = (day.add_screening([day.c, day.a]), day.id_of("di"))
    wait_until("2027-03-20 08:59")
    expect day.admin.send(Server.watching.mark(di_id, id, day.c, true)) fails e
      and e.message == "That replay hasn't begun yet."
    expect day.admin.send(Server.watching.mark_all_begun(di_id, id)) fails e
      and e.message == "That screening doesn't begin until Sat 20 March, 09:00."
    expect day.admin.send(Server.watching.register(id)).viewers.map(it => it.missed)
      == [[day.c], [], [day.c, day.a]]

    wait_until("2027-03-20 09:00")
    day.admin.send(Server.watching.mark_all_begun(di_id, id))
    expect day.admin.send(Server.watching.register(id)).viewers.map(it => it.watched)
      == [[], [], [day.c]]
    hers = copy day.admin.send(Server.catching_up.of_member(di_id)).topics[0]
    expect hers.standing is :one_side
    expect hers.viewpoints[0].hearing is :missed(offered) and offered.id == day.a

    wait_until("2027-03-20 09:09")
    expect day.admin.send(Server.watching.mark(di_id, id, day.a, true)) fails e
      and e.message == "That replay hasn't begun yet."
    wait_until("2027-03-20 09:10")
    day.admin.send(Server.watching.mark(di_id, id, day.a, true))
    expect day.standings() == [:one_side, :caught_up, :caught_up]
    for talk_id in [day.a, day.c] {
      line = copy day.fay.send(Server.attendance.register(talk_id)).lines[2]
      expect line.name == "di" and line.joined_later and line.presence is none
    }
  })
}

test "a talk that was watched at two screenings counts until both marks are cleared" {
  play(() => {
    day = set_up_ann_and_di_behind()
    ids = [day.add_screening([day.c, day.a]), day.add_screening([day.c], "2027-03-12 18:00")]
    wait_until("2027-03-20 09:05")
    for id in ids {
      day.admin.send(Server.watching.mark(day.ann_id, id, day.c, true))
    }

    kill()
    start([])

    first = each(0, 1)
    day.admin.send(Server.watching.mark(day.ann_id, ids[first], day.c, false))
    expect day.standings()[0] is :caught_up
    day.admin.send(Server.watching.mark(day.ann_id, ids[1 - first], day.c, false))
    expect day.standings()[0] is :one_side
  })
}

test "marks, a correction and a tick that are made at once are all kept" {
  play(() => {
    day = set_up_ann_and_di_behind()
    (id, colleague) = (day.add_screening([day.c, day.a]), signed_in("admin"))
    wait_until("2027-03-20 09:10")
    replies = tasks.map_index(4, turn => match turn {
      0 => day.admin.post_call(Server.watching.mark(day.ann_id, id, day.c, true))
      1 => colleague.post_call(Server.watching.mark(day.ann_id, id, day.a, true))
      2 => day.fay.post_call(Server.attendance.mark(day.ann_id, day.a, :absent))
      else => day.ann.post_call(Server.catching_up.set_read(day.a, true))
    })

    expect replies.all(reply => reply.status() == 200)
    expect day.admin.send(Server.watching.register(id)).viewers[0].watched == [day.c, day.a]
    a = copy day.ann.send(Server.catching_up.mine()).topics[0].viewpoints[0].talks[0]
    expect a.presence == :absent and a.is_read
  })
}

// ## The screens

test "the register flags what each member has missed, and opens each replay as it begins"
    with test_tabs {
  play(() => {
    day = set_up_ann_and_di_behind()
    di_id = day.id_of("di")
    _ = day.add_screening([day.c, day.a])
    wait_until("2027-03-20 08:59")
    tab = day.admin.open_tab("/programme")
    tab.click("Register for Sat 20 March, 09:00 · Room 2")
    expect tab.texts(css(".viewer strong")) == ["ann", "bo", "di"]
    expect tab.texts(css(".replay-marks button:disabled")) == [
      "09:00 C Needs this", "09:10 A", "09:00 C", "09:10 A", "09:00 C Needs this",
      "09:10 A Needs this",
    ]
    expect tab.is_disabled("Mark all begun: di")

    tab.type(css("input[type=search]"), "Di")
    expect becomes_true(70s, () => not tab.is_disabled("Mark all begun: di"))
    expect tab.texts(css(".viewer strong")) == ["di"]
    tab.click("Mark all begun: di")
    expect tab.texts(css("[aria-pressed=true]")) == ["09:00 C"]
    expect tab.is_disabled("di watched A, needs this")

    wait(10m + 5s)
    tab.click("di watched A, needs this")
    expect tab.texts(css("[aria-pressed=true]")) == ["09:00 C", "09:10 A"]
    expect day.admin.open_tab("/discussions").is_visible("1 of 3 to catch up")
    tab.visit("/people/{di_id}")
    expect tab.texts(css(".verdict")) == ["Heard at a screening", "Heard at a screening"]
    tab.click("Every talk on Peat")
    expect tab.texts(css(".watched")) == [
      "Heard at a screening on Sat 20 March, 09:10",
      "Heard at a screening on Sat 20 March, 09:00",
    ]
  })
}

test "marks show at once, and one can be cleared though its replay has moved past now"
    with test_tabs {
  play(() => {
    day = set_up_ann_and_di_behind()
    id = day.add_screening([day.c, day.a])
    wait_until("2027-03-20 09:10")
    day.admin.send(Server.watching.mark(day.bo_id, id, day.a, true))
    day.edit_talk(day.c, (edit it) => it.minutes = 15)
    tab = day.admin.open_tab("/screenings/{id}")
    tab.set_network(:offline)
    tab.click("bo watched A")
    tab.click("bo watched C")
    expect tab.texts(css("[aria-pressed=true]")) == ["09:00 C"]
    tab.set_network(:ok)
    wait(30s)
    expect day.admin.send(Server.watching.register(id)).viewers[1].watched == [day.c]
    expect tab.is_disabled("bo watched A")
  })
}

fn screens(viewer: TestClient, browser: Str, addresses: [Text]) -> List<Text> {
  tab = viewer.open_tab("/", browser: browser)
  addresses.map(address => {
    tab.visit(address)
    tab.screen()
  })
}

test "a member's marks at replays change none of their facilitator's pages, or another member's"
    with test_tabs {
  play(() => {
    day = set_up_ann_and_di_behind()
    di_id = day.id_of("di")
    (id, bo) = (day.add_screening([day.c, day.a]), signed_in("bo"))
    wait_until("2027-03-20 09:10")
    fays: List<Text> = [
      "/programme",
      "/attendance",
      "/attendance/{day.a}",
      "/attendance/{day.c}",
      "/screenings/{id}",
    ]
    bos: List<Text> = ["/programme", "/record", "/screenings/{id}"]
    before = screens(day.fay, "fay", fays) + screens(bo, "bo", bos)
    day.admin.send(Server.watching.mark_all_begun(di_id, id))
    expect screens(day.fay, "fay", fays) + screens(bo, "bo", bos) == before
  })
}

// ## Telling members

test "of the ways that a talk was heard, the room comes first, then a screening, then reading"
    with test_tabs {
  play(() => {
    day = set_up_ann_and_di_behind()
    id = day.add_screening([day.c, day.a])
    wait_until("2027-03-20 09:05")
    tab = day.ann.open_tab("/record")
    day.admin.send(Server.watching.mark(day.ann_id, id, day.c, true))
    expect verdict_on_against(tab) == "Heard at a screening" and tab.is_visible("Caught up")
    day.mark_present(day.ann_id, [day.c])
    expect verdict_on_against(tab) == "Heard in the room"

    day.mark_absent(day.ann_id, [day.c])
    tab.click("Every talk on Peat")
    tab.click("I've read the transcript of C")
    expect verdict_on_against(tab) == "Heard at a screening"
    day.admin.send(Server.watching.mark(day.ann_id, id, day.c, false))
    expect verdict_on_against(tab) == "Read"
    tab.click("I've read C")
    expect verdict_on_against(tab) == "Not heard yet" and tab.is_visible("One side only")
  })
}

fn verdict_on_against(tab: BrowserTab) -> Text {
  tab.reload()
  copy tab.texts(css(".verdict"))[1]
}

// The talk and any replay for each gap. An open tab would poll through the days that a test waits.
fn offers_to(member: TestClient) -> List<Text> {
  tab = member.open_tab("/record")
  offers = tab.texts(css(".viewpoint.missed strong"))
  tab.close()
  offers
}

test "the record and the reminder give a missed viewpoint's next replay, beside its shortest talk"
    with test_tabs {
  play(() => {
    (day, c) = (set_up_ann_and_di_behind(), "“C”, by Dr Walsh (10 min)")
    _ = day.add_screening([day.c, day.a])
    (ann, bo) = (day.ann, signed_in("bo"))
    expect offers_to(ann) == ["C", "Sat 20 March, 09:00 · Room 2"]
    expect day.remind_ann() == [c, "Or watch “C” at a screening: Sat 20 March, 09:00, Room 2"]

    _ = day.add_screening([day.a, day.b], "2027-03-19 18:00", "Library")
    expect offers_to(ann) == ["C", "Fri 19 March, 18:20 · Library"]
    expect day.remind_ann() == [c, "Or watch “B” at a screening: Fri 19 March, 18:20, Library"]
    expect offers_to(bo).is_empty()

    wait_until("2027-03-19 18:19")
    expect offers_to(ann) == ["C", "Fri 19 March, 18:20 · Library"]
    wait_until("2027-03-20 08:59")
    expect offers_to(ann) == ["C", "Sat 20 March, 09:00 · Room 2"] and offers_to(bo).is_empty()
    wait_until("2027-03-20 09:00")
    expect offers_to(ann) == ["C"] and day.remind_ann() == [c]
  })
}

test "of replays at the same time, the one whose screening was listed first is given" {
  play(() => {
    day = set_up_ann_and_di_behind()
    _ = day.add_screening([day.b])

    // This one starts earlier, has the shorter talk, and comes first by its place.
    _ = day.add_screening([day.a, day.c], "2027-03-20 08:40", "Annex")
    expect day.remind_ann()[1] == "Or watch “B” at a screening: Sat 20 March, 09:00, Room 2"
  })
}

// ## Later changes

test "a replay that someone is marked at can't be dropped or put off" {
  play(() => {
    day = set_up_ann_and_di_behind()
    (id, di_id) = (day.add_screening([day.c, day.a]), day.id_of("di"))
    wait_until("2027-03-20 09:05")
    day.admin.send(Server.watching.mark(di_id, id, day.c, true))

    why = "di is marked at the replay of “C”, so"
    expect day.delete_screening(id) fails e
      and e.message == "{why} this screening can't be deleted."
    expect day.edit_screening(id, (edit it) => it.talk_ids = [day.a]) fails e
      and e.message == "{why} it can't be taken out."
    for typed in [
      screening_details(day.peat_id, [day.c, day.a], "2027-03-20 09:06"),
      screening_details(day.peat_id, [day.a, day.c]),
    ] {
      expect day.edit_screening(id, (edit it) => it = typed) fails e
        and e.message == "{why} it can't be moved to a time that's still to come."
    }

    day.edit_screening(id, (edit it) => it.place = "Library")
    day.edit_screening(id, (edit it) => it.talk_ids = [day.c])
    after_b = screening_details(day.peat_id, [day.b, day.c], "2027-03-20 08:35")
    day.edit_screening(id, (edit it) => it = after_b)
    expect day.admin.send(Server.watching.register(id)).viewers[2].watched == [day.c]
  })
}

test "no change to the roll costs a member a replay, apart from withdrawing their invitation" {
  play(() => {
    day = set_up_ann_and_di_behind()
    (id, di_id) = (day.add_screening([day.c, day.a]), day.id_of("di"))
    wait_until("2027-03-20 09:05")
    day.admin.send(Server.watching.mark(di_id, id, day.c, true))

    member = listed(day.admin, "di").details
    facilitator = PersonDetails { ..member, role: :facilitator }
    _ = day.admin.send(Server.people.update(di_id, Edit.of(member, facilitator)))
    _ = day.admin.send(Server.people.update(di_id, Edit.of(facilitator, member)))
    day.admin.send(Server.people.seat([di_id], 2))
    correction = Edit<Text>.of("di@example.com", "dee@example.com")
    _ = day.admin.send(Server.people.correct_address(di_id, correction))
    day.admin.send(Server.people.set_has_left(di_id, true))
    expect day.delete_screening(id) fails e and e.message.starts_with("di is marked")
    day.admin.send(Server.people.set_has_left(di_id, false))
    against = copy day.admin.send(Server.catching_up.of_member(di_id)).topics[0].viewpoints[1]
    expect against.hearing is :heard(talk) and talk.id == day.c

    day.admin.send(Server.people.withdraw(di_id))
    day.delete_screening(id)
  })
}

test "a mark stays if a longer talk pushes its replay past now, and can still be cleared" {
  play(() => {
    day = set_up_ann_and_di_behind()
    (id, di_id) = (day.add_screening([day.c, day.a]), day.id_of("di"))
    wait_until("2027-03-20 09:12")
    day.admin.send(Server.watching.mark(di_id, id, day.a, true))
    day.edit_talk(day.c, (edit it) => it.minutes = 15)
    day.admin.send(Server.watching.mark_all_begun(di_id, id))
    day.edit_screening(id, (edit it) => it.place = "Library")
    expect day.standings()[2] is :caught_up
    expect day.edit_screening(id, (edit it) => it.starts = at("2027-03-20 09:01")) fails e
      and e.message.starts_with("di is marked at the replay of “A”")

    day.admin.send(Server.watching.mark(di_id, id, day.a, false))
    expect day.standings()[2] is :one_side
    expect day.admin.send(Server.watching.mark(di_id, id, day.a, true)) fails e
      and e.message == "That replay hasn't begun yet."
  })
}
