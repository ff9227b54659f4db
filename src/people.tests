import calls { Seen }
import test_tabs { css }
import time
import server/scenarios { TestClient, anonymous, checkpoint, start, wait }
import ./account { mailed_code, signed_in }
import ./board { ann_reads, set_up_gaps }
import ./catching_up
import ./main { play }
import ./peat_day { wait_until }
import ./people
import ./reset
import ./talks { talk_details }
import ./attendance

// Returns someone whom the secretariat has invited, and their account's id.
pub fn invited(
  name: Str,
  role: Role = :member,
  table_number: TableNumber? = none,
) -> (TestClient, Text) {
  (admin, since) = (signed_in("admin"), checkpoint())
  _ = admin.send(Server.people.invite("{name}@example.com", PersonDetails {
    name,
    role,
    table_number,
  }))

  anonymous().send(Server.reset.set_password(mailed_code(name, since), "a-password"))
  (signed_in(name), listed(admin, name).id)
}

pub fn listed(staff: TestClient, name: Str) -> ListedPerson {
  everyone = staff.send(Server.people.list())
  everyone.first_where(it => it.email == "{name}@example.com") else panic("not listed")
}

test "the secretariat invites a colleague, demotes them, and marks them as having left"
    with scenarios, test_tabs {
  play(() => {
    (office, since) = (signed_in("admin").open_tab("/"), checkpoint())
    office.click("People")
    office.click("Invite someone")
    office.type("Their name", "Ann")
    office.type("Their email", "ann@example.com")
    office.type("Their role", "Secretariat")
    office.click("Send invitation")
    anonymous().send(Server.reset.set_password(mailed_code("ann", since), "a-password"))

    ann = signed_in("ann")
    expect ann.send(Server.people.list()).size == 2
    office.click("Actions for Ann")
    office.click("Edit their details")
    office.type("Their role", "Member")
    office.click("Save")
    expect ann.send(Server.people.list()) fails e and e.kind is :forbidden
    office.click("Actions for Ann")
    office.click("Mark as having left")
    expect ann.send(Server.people.list()) fails e and e.kind is :signed_out
  })
}

test "the secretariat moves just the people whom they've ticked" with scenarios, test_tabs {
  play(() => {
    for name in ["ann", "bo", "cy"] { _ = invited(name, table_number: 1) }
    office = signed_in("admin").open_tab("/people")
    office.click("Select ann")
    office.click("Select cy")
    office.click("Move to a table")
    office.type("To table", "7")
    office.click("Move")
    expect office.texts(css("tbody td:nth-child(5)")) == ["7", "1", "7", ""]
  })
}

test "a pasted list is invited whole or not at all" with scenarios, test_tabs {
  play(() => {
    admin = signed_in("admin")
    office = admin.open_tab("/people")
    office.click("Invite a list")
    office.type("Members", "Ann, ann@example.com, 2\nBo")
    office.click("Send invitations")
    expect office.is_visible("Line 2 has no valid email address.")
    office.type("Members", "Ann, ann@example.com, 2\nBo, ANN@example.com")
    office.click("Send invitations")
    expect office.is_visible("ANN@example.com is already on the roll, or is listed twice.")
    expect admin.send(Server.people.list()).size == 1

    office.type("Members", "Ann, ann@example.com, 2\nBo, bo@example.com")
    office.click("Send invitations")
    expect office.is_visible("Invitations are on their way to 2 members.")
    expect office.texts(css("tbody tr:has(a) td:not(:first-child, :last-child)")) == [
      "Ann", "ann@example.com", "Member", "2", "Invited", "Bo", "bo@example.com", "Member", "",
      "Invited",
    ]
  })
}

test "an invitation that has expired can be sent again" with scenarios, test_tabs {
  play(() => {
    (admin, first) = (signed_in("admin"), checkpoint())
    _ = admin.send(Server.people.invite("ann@example.com", PersonDetails { name: "Ann" }))
    old_code = mailed_code("ann", first)
    wait(192h)
    expect anonymous().send(Server.reset.set_password(old_code, "a-password")) fails _

    (office, second) = (admin.open_tab("/people"), checkpoint())
    office.click("Actions for Ann")
    office.click("Send the invitation again")
    anonymous().send(Server.reset.set_password(mailed_code("ann", second), "a-password"))
    expect admin.send(Server.people.invite_again(listed(admin, "ann").id)) fails e
      and e.message == "They've already accepted their invitation."
  })
}

test "if mail can't be sent, inviting someone again is refused, and their link still works"
    with scenarios {
  play(() => {
    (admin, since) = (signed_in("admin"), checkpoint())
    _ = admin.send(Server.people.invite("ann@example.com", PersonDetails { name: "Ann" }))
    code = mailed_code("ann", since)
    start(["MAIL_FROM="])
    expect admin.send(Server.people.invite_again(listed(admin, "ann").id)) fails e
      and e.message == "This site can't send email yet."
    anonymous().send(Server.reset.set_password(code, "a-password"))
  })
}

test "an address that can't be mailed is refused, though a browser would take it" with scenarios {
  play(() => {
    admin = signed_in("admin")
    inviting = Server.people.invite("ann!kelly@example.com", PersonDetails { name: "Ann" })
    expect admin.send(inviting) fails e
      and e.message == "Mail can't be sent to ann!kelly@example.com. Check the address."
    expect admin.send(Server.people.list()).size == 1
  })
}

test "whatever is typed in an address, an invitation is either mailed or refused" with scenarios {
  set_time_limit(5m)
  play(() => {
    (admin, is_pasted) = (signed_in("admin"), each(false, true))
    for slip in "!#$%&'*+-./:=?@^_|~ áＡ".chars {
      for address in ["a{slip}b@example.com", "{slip}c@example.com", "d@{slip}example.com"] {
        since = checkpoint()
        reply = admin.post_call(
          if is_pasted {
            Server.people.invite_members("Ann, {address}")
          } else {
            Server.people.invite(address, PersonDetails { name: "Ann" })
          }
        )

        wait(5s)
        expect (reply.status(), since.outgoing_calls("MAIL").size) is (200, 1) | (400, 0)
      }
    }
  })
}

test "an invitation that's withdrawn stops working" with scenarios, test_tabs {
  play(() => {
    (admin, since) = (signed_in("admin"), checkpoint())
    _ = admin.send(Server.people.invite("ann@example.com", PersonDetails { name: "Ann" }))
    (office, code) = (admin.open_tab("/people"), mailed_code("ann", since))
    office.click("Actions for Ann")
    office.click("Withdraw the invitation")
    office.click("Withdraw")
    expect admin.send(Server.people.list()).size == 1
    expect anonymous().send(Server.reset.set_password(code, "a-password")) fails _
  })
}

test "a member or a facilitator can't invite, promote, move or remove anyone" with scenarios {
  play(() => {
    role = each(Role.member, Role.facilitator)
    ((ann, ann_id), (_, bo_id)) = (invited("ann", role), invited("bo"))
    promotion = Edit.of(
      PersonDetails { name: "ann", role },
      PersonDetails { name: "ann", role: :secretariat },
    )
    expect ann.send(Server.people.update(ann_id, promotion)) fails e and e.kind is :forbidden
    for inviting in [
      Server.people.invite("cy@example.com", PersonDetails { name: "cy" }),
      Server.people.invite_members("cy, cy@example.com"),
    ] {
      expect ann.send(inviting) fails e and e.kind is :forbidden
    }

    for call in [
      Server.people.invite_again(bo_id),
      Server.people.seat([ann_id], 2),
      Server.people.set_has_left(bo_id, true),
    ] {
      expect ann.send(call) fails e and e.kind is :forbidden
    }
  })
}

test "one of the secretariat can remove another, even the first, but not themselves"
    with scenarios {
  play(() => {
    ((ann, ann_id), first) = (invited("ann", :secretariat), signed_in("admin"))
    ann.send(Server.people.set_has_left(listed(ann, "admin").id, true))
    expect first.send(Server.people.list()) fails e and e.kind is :signed_out
    expect ann.send(Server.people.set_has_left(ann_id, true)) fails e and e.kind is :forbidden

    demotion = Edit.of(listed(ann, "ann").details, PersonDetails { name: "ann" })
    expect ann.send(Server.people.update(ann_id, demotion)) fails e
      and e.message == "You can't change your own role. Ask a colleague."
  })
}

test "a member who leaves, or has another role for a while, comes back to the same record"
    with scenarios {
  play(() => {
    room = set_up_gaps()
    ann_reads(room, "Long")
    (admin, before) = (copy room.admin, room.ann.send(Server.catching_up.mine()))
    as_member = listed(admin, "ann").details
    if each(none, some(Role.facilitator), some(Role.secretariat)) is some(role) {
      promoted = PersonDetails { ..as_member, role }
      _ = admin.send(Server.people.update(room.ann_id, Edit.of(as_member, promoted)))
      expect admin.send(Server.board.summaries())[0].standings == [:caught_up, :no_side]
      _ = admin.send(Server.people.update(room.ann_id, Edit.of(promoted, as_member)))
    } else {
      admin.send(Server.people.set_has_left(room.ann_id, true))
      expect admin.send(Server.board.summaries())[0].standings == [:caught_up, :no_side]
      admin.send(Server.people.set_has_left(room.ann_id, false))
    }

    expect before.topics[0].standing is :caught_up
    expect signed_in("ann").send(Server.catching_up.mine()) == before
  })
}

test "withdrawing takes an invitee's marks with them, and can't remove someone who has joined"
    with scenarios {
  play(() => {
    room = set_up_gaps()
    (admin, before) = (copy room.admin, room.admin.send(Server.board.discussion(room.topic_id)))
    _ = admin.send(Server.people.invite("di@example.com", PersonDetails { name: "Di" }))
    di_id = listed(admin, "di").id
    details = talk_details(room.topic_id, 1, "Aside")
    talk_id = admin.send(Server.talks.add(details))
    admin.send(Server.attendance.mark(di_id, talk_id, :present))
    admin.send(Server.people.withdraw(di_id))
    admin.send(Server.talks.delete(talk_id, Seen.of(details)))

    expect admin.post_call(Server.people.withdraw(room.ann_id)).status() == 409
    expect admin.send(Server.board.discussion(room.topic_id)) == before
  })
}

// ## The day that they joined

test "the form for one person starts with today in Ireland, which can be changed or cleared"
    with scenarios, test_tabs {
  play(() => {
    wait_until("2027-06-30 22:50")  // That's UTC, and it's ten to midnight in Ireland.
    admin = signed_in("admin")
    office = admin.open_tab("/people")
    wait(15m)
    office.click("Invite someone")
    expect office.value("Joined on (optional)") == "2027-07-01"
    office.type("Their name", "Ann")
    office.type("Their email", "ann@example.com")
    office.click("Send invitation")
    expect listed(admin, "ann").details.joined_on == time.Date.of(2027, 7, 1)

    for typed in ["2027-03-07", ""] {
      office.click("Actions for Ann")
      office.click("Edit their details")
      office.type("Joined on (optional)", typed)
      office.click("Save")
      expect listed(admin, "ann").details.joined_on == time.Date.parse(typed)
    }
  })
}

test "someone has no joining day if it's cleared from the form, or they're on a pasted list"
    with scenarios, test_tabs {
  play(() => {
    admin = signed_in("admin")
    office = admin.open_tab("/people")
    office.click("Invite someone")
    office.type("Their name", "Ann")
    office.type("Their email", "ann@example.com")
    office.type("Joined on (optional)", "")
    office.click("Send invitation")
    _ = admin.send(Server.people.invite_members("Bo, bo@example.com, 1"))
    expect ["ann", "bo"].all(name => listed(admin, name).details.joined_on is none)
  })
}
