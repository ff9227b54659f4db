import tasks
import test_tabs { css }
import time
import server/scenarios { TestClient, anonymous, checkpoint, set_peer, start, wait }
import ./account
import ./attendance
import ./board
import ./catching_up
import ./helpers { invited, listed, mailed_code, play, signed_in, wait_until }
import ./peat_day { set_up_ann_and_cy_behind, set_up_peat_day }
import ./people
import ./reset

test "the secretariat invites a colleague, demotes them, and marks them as having left"
    with scenarios, test_tabs {
  play(() => {
    (office, since) = (signed_in("admin").open_tab("/"), checkpoint())
    office.click("People")
    office.click("Invite someone")
    office.type("Their name", "Ann")
    office.type("Their email", "ann@example.com")
    office.type("Their role", "Secretariat")
    office.click("Send invitation")
    anonymous().send(Server.reset.set_password(mailed_code("ann", since), "a-password"))

    ann = signed_in("ann")
    expect ann.send(Server.people.list()).size == 2
    office.click("Actions for Ann")
    office.click("Edit their details")
    office.type("Their role", "Member")
    office.click("Save")
    expect ann.send(Server.people.list()) fails e and e.kind is :forbidden
    office.click("Actions for Ann")
    office.click("Mark as having left")
    expect ann.send(Server.people.list()) fails e and e.kind is :signed_out
  })
}

test "the secretariat moves just the people whom they've ticked" with scenarios, test_tabs {
  play(() => {
    for name in ["ann", "bo", "cy"] { _ = invited(name, table_number: 1) }
    office = signed_in("admin").open_tab("/people")
    office.click("Select ann")
    office.click("Select cy")
    office.click("Move to a table")
    office.type("To table", "7")
    office.click("Move")
    expect office.texts(css("tbody td:nth-child(5)")) == ["7", "1", "7", ""]
  })
}

test "a pasted list is invited whole or not at all" with scenarios, test_tabs {
  play(() => {
    admin = signed_in("admin")
    office = admin.open_tab("/people")
    office.click("Invite a list")
    office.type("Members", "Ann, ann@example.com, 2\nBo")
    office.click("Send invitations")
    expect office.is_visible("Line 2 has no valid email address.")
    office.type("Members", "Ann, ann@example.com, 2\nBo, ANN@example.com")
    office.click("Send invitations")
    expect office.is_visible("ANN@example.com is already on the roll, or is listed twice.")
    expect admin.send(Server.people.list()).size == 1

    office.type("Members", "Ann, ann@example.com, 2\nBo, bo@example.com")
    office.click("Send invitations")
    expect office.is_visible("Invitations are on their way to 2 members.")
    expect office.texts(css("tbody tr:has(a) td:not(:first-child, :last-child)")) == [
      "Ann", "ann@example.com", "Member", "2", "Invited", "Bo", "bo@example.com", "Member", "",
      "Invited",
    ]
  })
}

test "an invitation that has expired can be sent again" with scenarios, test_tabs {
  play(() => {
    (admin, first) = (signed_in("admin"), checkpoint())
    _ = admin.send(Server.people.invite("ann@example.com", PersonDetails { name: "Ann" }))
    old_code = mailed_code("ann", first)
    wait(192h)
    expect anonymous().send(Server.reset.set_password(old_code, "a-password")) fails _

    (office, second) = (admin.open_tab("/people"), checkpoint())
    office.click("Actions for Ann")
    office.click("Send the invitation again")
    anonymous().send(Server.reset.set_password(mailed_code("ann", second), "a-password"))
    expect admin.send(Server.people.invite_again(listed(admin, "ann").id)) fails e
      and e.message == "They've already accepted their invitation."
  })
}

test "if mail can't be sent, inviting someone again is refused, and their link still works"
    with scenarios {
  play(() => {
    (admin, since) = (signed_in("admin"), checkpoint())
    _ = admin.send(Server.people.invite("ann@example.com", PersonDetails { name: "Ann" }))
    code = mailed_code("ann", since)
    start(["MAIL_FROM="])
    expect admin.send(Server.people.invite_again(listed(admin, "ann").id)) fails e
      and e.message == "This site can't send email yet."
    anonymous().send(Server.reset.set_password(code, "a-password"))
  })
}

test "an address that can't be mailed is refused, though a browser would take it" with scenarios {
  play(() => {
    admin = signed_in("admin")
    inviting = Server.people.invite("ann!kelly@example.com", PersonDetails { name: "Ann" })
    expect admin.send(inviting) fails e
      and e.message == "Mail can't be sent to ann!kelly@example.com. Check the address."
    expect admin.send(Server.people.list()).size == 1
  })
}

test "whatever is typed in an address, an invitation is either mailed or refused" with scenarios {
  set_time_limit(5m)
  play(() => {
    (admin, is_pasted) = (signed_in("admin"), each(false, true))
    for slip in "!#$%&'*+-./:=?@^_|~ áＡ".chars {
      for address in ["a{slip}b@example.com", "{slip}c@example.com", "d@{slip}example.com"] {
        since = checkpoint()
        reply = admin.post_call(
          if is_pasted {
            Server.people.invite_members("Ann, {address}")
          } else {
            Server.people.invite(address, PersonDetails { name: "Ann" })
          }
        )

        wait(5s)
        expect (reply.status(), since.outgoing_calls("MAIL").size) is (200, 1) | (400, 0)
      }
    }
  })
}

test "an invitation that's withdrawn stops working" with scenarios, test_tabs {
  play(() => {
    (admin, since) = (signed_in("admin"), checkpoint())
    _ = admin.send(Server.people.invite("ann@example.com", PersonDetails { name: "Ann" }))
    (office, code) = (admin.open_tab("/people"), mailed_code("ann", since))
    office.click("Actions for Ann")
    office.click("Withdraw the invitation")
    office.click("Withdraw")
    expect admin.send(Server.people.list()).size == 1
    expect anonymous().send(Server.reset.set_password(code, "a-password")) fails _
  })
}

test "a member or a facilitator can't invite, promote, move or remove anyone" with scenarios {
  play(() => {
    role = each(Role.member, Role.facilitator)
    ((ann, ann_id), (_, bo_id)) = (invited("ann", role), invited("bo"))
    promotion = Edit.of(
      PersonDetails { name: "ann", role },
      PersonDetails { name: "ann", role: :secretariat },
    )
    expect ann.send(Server.people.update(ann_id, promotion)) fails e and e.kind is :forbidden
    correction = Edit<Text>.of("bo@example.com", "cy@example.com")
    expect ann.send(Server.people.correct_address(bo_id, correction)) fails e
      and e.kind is :forbidden
    for inviting in [
      Server.people.invite("cy@example.com", PersonDetails { name: "cy" }),
      Server.people.invite_members("cy, cy@example.com"),
    ] {
      expect ann.send(inviting) fails e and e.kind is :forbidden
    }

    for call in [
      Server.people.invite_again(bo_id),
      Server.people.seat([ann_id], 2),
      Server.people.set_has_left(bo_id, true),
    ] {
      expect ann.send(call) fails e and e.kind is :forbidden
    }
  })
}

test "one of the secretariat can remove another, even the first, but not themselves"
    with scenarios {
  play(() => {
    ((ann, ann_id), first) = (invited("ann", :secretariat), signed_in("admin"))
    ann.send(Server.people.set_has_left(listed(ann, "admin").id, true))
    expect first.send(Server.people.list()) fails e and e.kind is :signed_out
    expect ann.send(Server.people.set_has_left(ann_id, true)) fails e and e.kind is :forbidden

    demotion = Edit.of(listed(ann, "ann").details, PersonDetails { name: "ann" })
    expect ann.send(Server.people.update(ann_id, demotion)) fails e
      and e.message == "You can't change your own role. Ask a colleague."
  })
}

test "a member who leaves, or has another role for a while, comes back to the same record"
    with scenarios {
  play(() => {
    day = set_up_ann_and_cy_behind()
    day.ann_reads(day.b)
    (admin, before) = (copy day.admin, day.ann.send(Server.catching_up.mine()))
    as_member = listed(admin, "ann").details
    if each(none, some(Role.facilitator), some(Role.secretariat)) is some(role) {
      promoted = PersonDetails { ..as_member, role }
      _ = admin.send(Server.people.update(day.ann_id, Edit.of(as_member, promoted)))
      expect day.standings() == [:caught_up, :no_side]
      _ = admin.send(Server.people.update(day.ann_id, Edit.of(promoted, as_member)))
    } else {
      admin.send(Server.people.set_has_left(day.ann_id, true))
      expect day.standings() == [:caught_up, :no_side]
      admin.send(Server.people.set_has_left(day.ann_id, false))
    }

    expect before.topics[0].standing is :caught_up
    expect signed_in("ann").send(Server.catching_up.mine()) == before
  })
}

test "withdrawing takes an invitee's marks with them, and can't remove someone who has joined"
    with scenarios {
  play(() => {
    day = set_up_ann_and_cy_behind()
    (admin, before) = (copy day.admin, day.admin.send(Server.board.discussion(day.peat_id)))
    _ = admin.send(Server.people.invite("di@example.com", PersonDetails { name: "Di" }))
    di_id = listed(admin, "di").id
    talk_id = day.add_talk(1, "Aside", 20, "2027-03-06 14:00")
    admin.send(Server.attendance.mark(di_id, talk_id, :present))
    admin.send(Server.people.withdraw(di_id))
    day.delete_talk(talk_id)

    expect admin.post_call(Server.people.withdraw(day.ann_id)).status() == 409
    expect admin.send(Server.board.discussion(day.peat_id)) == before
  })
}

// ## The day that they joined

test "the form for one person starts with today in Ireland, which can be changed or cleared"
    with scenarios, test_tabs {
  play(() => {
    wait_until("2027-06-30 22:50")  // That's UTC, and it's ten to midnight in Ireland.
    admin = signed_in("admin")
    office = admin.open_tab("/people")
    wait(15m)
    office.click("Invite someone")
    expect office.value("Joined on (optional)") == "2027-07-01"
    office.type("Their name", "Ann")
    office.type("Their email", "ann@example.com")
    office.click("Send invitation")
    expect listed(admin, "ann").details.joined_on == time.Date.of(2027, 7, 1)

    for typed in ["2027-03-07", ""] {
      office.click("Actions for Ann")
      office.click("Edit their details")
      office.type("Joined on (optional)", typed)
      office.click("Save")
      expect listed(admin, "ann").details.joined_on == time.Date.parse(typed)
    }
  })
}

test "someone has no joining day if it's cleared from the form" with scenarios, test_tabs {
  play(() => {
    admin = signed_in("admin")
    office = admin.open_tab("/people")
    office.click("Invite someone")
    office.type("Their name", "Ann")
    office.type("Their email", "ann@example.com")
    office.type("Joined on (optional)", "")
    office.click("Send invitation")
    expect listed(admin, "ann").details.joined_on is none
  })
}

test "everyone on a pasted list gets its day, which starts as today in Ireland"
    with scenarios, test_tabs {
  play(() => {
    wait_until("2027-06-30 22:50")
    admin = signed_in("admin")
    office = admin.open_tab("/people")
    wait(15m)
    office.click("Invite a list")
    office.type("Members", "Ann, ann@example.com, 1\nBo, bo@example.com")
    typed: Str? = each(none, some("2027-03-07"), some(""))
    if typed is some(day) { office.type("Joined on (optional)", day) }
    office.click("Send invitations")
    for name in ["ann", "bo"] {
      expect listed(admin, name).details.joined_on == time.Date.parse(typed else "2027-07-01")
    }
  })
}

// ## A mistyped address

// Invites Di at di@exmaple.com, and returns her id and the code that a stranger has been sent.
fn invite_mistyped(admin: TestClient, role: Role = :member) -> (Text, Text) {
  since = checkpoint()
  details = PersonDetails { name: "Di", role, table_number: 1, joined_on: time.Date.of(2027, 3, 2) }
  _ = admin.send(Server.people.invite("di@exmaple.com", details))
  (listed_di(admin).id, mailed_code("di", since, domain: "exmaple.com"))
}

fn listed_di(admin: TestClient) -> ListedPerson {
  admin.send(Server.people.list()).first_where(it => it.details.name == "Di")
    else panic("not listed")
}

fn corrected_to(address: Str) -> Edit<Text> { Edit<Text>.of("di@exmaple.com", address) }

fn accepts(code: Str) -> Bool {
  anonymous().post_call(Server.reset.set_password(code, "a-password")).status() == 200
}

test "a mistyped address is corrected with its marks, until the invitation is accepted"
    with scenarios, test_tabs {
  play(() => {
    day = set_up_peat_day()
    (di_id, first_code) = invite_mistyped(day.admin)
    day.mark_present(di_id, [day.a])
    (office, since) = (day.admin.open_tab("/people"), checkpoint())
    office.click("Actions for Di")
    office.click("Correct the address")
    expect office.value("Their email") == "di@exmaple.com"
    office.type("Their email", "ann@example.com")
    office.click("Send invitation")
    expect office.is_visible("ann@example.com is already on the roll.")
    wait(1m)
    expect since.outgoing_calls("MAIL").is_empty()

    office.type("Their email", "di@example.com")
    office.click("Send invitation")
    expect office.is_visible("di@example.com") and not office.is_visible("di@exmaple.com")
    wait(1m)
    expect since.outgoing_calls("MAIL").size == 1
    expect not accepts(first_code) and accepts(mailed_code("di", since))
    di = signed_in("di")
    expect di.send(Server.catching_up.mine()).topics[0].viewpoints[0].talks[0].presence == :present

    expect day.admin.send(
      Server.people.correct_address(di_id, Edit<Text>.of("di@example.com", "dee@example.com"))
    ) fails e and e.message == "They've already accepted their invitation."
    expect listed_di(day.admin).email == "di@example.com"
    office.reload()
    office.click("Actions for Di")
    expect not office.is_visible("Correct the address")
  })
}

test "whatever their role, a corrected invitee keeps it, and holds just their new address"
    with scenarios {
  play(() => {
    admin = signed_in("admin")
    (di_id, _) = invite_mistyped(admin, each(Role.all))
    (before, since) = (listed_di(admin), checkpoint())
    _ = admin.send(Server.people.correct_address(di_id, corrected_to("di@example.com")))
    expect listed_di(admin) == ListedPerson { ..before, email: "di@example.com" }

    expect admin.send(Server.people.invite_members("Dee, di@example.com")) fails e
      and e.message == "di@example.com is already on the roll, or is listed twice."
    expect admin.send(Server.people.invite_members("Dee, di@exmaple.com")) == 1
    expect accepts(mailed_code("di", since))
    expect signed_in("di").send(Server.account.me()).role == before.details.role
  })
}

test "a correction that's refused changes nothing, and leaves the first link working"
    with scenarios {
  play(() => {
    admin = signed_in("admin")
    (di_id, code) = invite_mistyped(admin)
    _ = admin.send(Server.people.invite_members("Invited, invited@example.com"))
    admin.send(Server.people.set_has_left(invited("gone").1, true))
    (before, since) = (admin.send(Server.people.list()), checkpoint())
    for address in [
      "", "di", "di!kelly@example.com", "DI@exmaple.com", "Admin@example.com",
      "invited@example.com", "gone@example.com",
    ] {
      expect admin.post_call(Server.people.correct_address(di_id, corrected_to(address))).status()
        == 400
    }

    expect admin.send(
      Server.people.correct_address("nobody", corrected_to("di@example.com"))
    ) fails e and e.kind is :not_found
    wait(1m)
    start(["MAIL_FROM="])
    expect admin.send(Server.people.correct_address(di_id, corrected_to("di@example.com"))) fails e
      and e.message == "This site can't send email yet."
    expect admin.send(Server.people.list()) == before and since.outgoing_calls("MAIL").is_empty()
    expect accepts(code)
  })
}

test "an invitee who is marked as having left is brought back before their address is corrected"
    with scenarios {
  play(() => {
    admin = signed_in("admin")
    (di_id, _) = invite_mistyped(admin)
    correcting = Server.people.correct_address(di_id, corrected_to("di@example.com"))
    admin.send(Server.people.set_has_left(di_id, true))
    expect admin.send(correcting) fails e
      and e.message == "They're marked as having left. Bring them back first."
    admin.send(Server.people.set_has_left(di_id, false))
    _ = admin.send(correcting)
  })
}

test "a form that's out of date doesn't undo a colleague's correction" with scenarios {
  play(() => {
    admin = signed_in("admin")
    (di_id, _) = invite_mistyped(admin)
    _ = admin.send(Server.people.correct_address(di_id, corrected_to("di@example.com")))
    expect admin.send(Server.people.correct_address(di_id, corrected_to("dee@example.com"))) fails _
    expect listed_di(admin).email == "di@example.com"
  })
}

test "a link that's still waiting for the relay never goes to the old address" with scenarios {
  play(() => {
    admin = signed_in("admin")
    set_peer("smtp", :down)
    _ = admin.send(Server.people.invite("di@exmaple.com", PersonDetails { name: "Di" }))
    wait(1m)
    _ = admin.send(
      Server.people.correct_address(listed_di(admin).id, corrected_to("di@example.com"))
    )
    since = checkpoint()
    set_peer("smtp", :ok)
    _ = anonymous().send(Server.reset.send_link("di@exmaple.com"))
    wait(15m)
    expect since.outgoing_calls("MAIL").size == 1 and accepts(mailed_code("di", since))
  })
}

test "if an invitation is accepted just as its address is corrected, one of the two is refused"
    with scenarios {
  play(() => {
    admin = signed_in("admin")
    (di_id, code) = invite_mistyped(admin)
    succeeded = simulate(only: [], () => tasks.map_index(2, i => if i == 0 {
      accepts(code)
    } else {
      admin.post_call(Server.people.correct_address(di_id, corrected_to("di@example.com"))).status()
        == 200
    }))

    di = listed_di(admin)
    expect (succeeded == [true, false] and di.status is :active and di.email == "di@exmaple.com")
      or (succeeded == [false, true] and di.status is :invited and di.email == "di@example.com")
  })
}
