import calls { Edit, Seen }
import server/access_test { Customer }
import server/scenarios { TestClient, anonymous }
import server/two_worlds
import ./attendance { Room, set_up }
import ./catching_up
import ./helpers { invited, play, screening_details, signed_in, talk_details, topic_details }
import ./people { PersonDetails }
import ./record { Presence }
import ./screenings
import ./talks
import ./topics
import ./watching

// This fails if a member can see or change what's another's, or if anyone can use what's only for
// a higher role. It finds each export by itself.
test "each route keeps members apart" with scenarios {
  set_time_limit(5m)
  access_test.run(play_with_a_programme, set_up_users, [
    :shared("/_calls/reset/*"),
    :shared("/_calls/topics/list"),
    :shared("/_calls/talks/list"),
    :shared("/_calls/screenings/list"),
    :shared_input("/_calls/catching_up/set_read", "talk_id"),  // Everyone has the same programme.
  ])
}

// Each test from here on plays a scene twice, changing only a secret, and fails if any route then
// sends an outsider something different.
test "only the secretariat can tell what a member's email address is" with scenarios {
  set_time_limit(5m)
  two_worlds.run(play, worlds => {
    room = set_up()
    (admin, outsiders) = (copy room.admin, [copy room.ann, copy room.fay, anonymous()])
    _ = worlds.secretly_either(
      owner: admin,
      outsiders: outsiders,
      () => admin.post_call(Server.people.invite("di@example.com", PersonDetails { name: "Di" })),
      () => admin.post_call(Server.people.invite("dee@example.com", PersonDetails { name: "Di" })),
    )
    for outsider in outsiders { try_the_secretariats_forms(outsider, room) }
  })
}

// two_worlds can't make up the arguments for these.
fn try_the_secretariats_forms(outsider: TestClient, room: Room) {
  (topic, talk) = (topic_details("Peat", ["Rewet", "Cut"]), talk_details(room.topic_id, 1, "Bogs"))
  _ = outsider.post_call(Server.people.invite_members("Di, di@example.com"))
  _ = outsider.post_call(Server.topics.add(topic))
  _ = outsider.post_call(Server.topics.update(room.topic_id, Edit.of(topic, topic)))
  _ = outsider.post_call(Server.topics.delete(room.topic_id, Seen.of(topic)))
  _ = outsider.post_call(Server.talks.add(talk))
  _ = outsider.post_call(Server.talks.update(room.talk_id, Edit.of(talk, talk)))
  _ = outsider.post_call(Server.talks.delete(room.talk_id, Seen.of(talk)))

  shown = screening_details(room.topic_id, [room.talk_id], "2027-02-28 18:00")
  _ = outsider.post_call(Server.screenings.add(shown))
  _ = outsider.post_call(Server.screenings.update("any", Edit.of(shown, shown)))
  _ = outsider.post_call(Server.screenings.delete("any", Seen.of(shown)))
}

// A second talk on the same viewpoint is still to come, and flags whoever hasn't heard the first.
fn set_up_flags() -> Room {
  room = set_up()
  second = talk_details(room.topic_id, 1, "Fens", starts: "2027-03-14 10:00")
  _ = room.admin.send(Server.talks.add(second))
  room
}

test "only a member and the secretariat can tell what that member has read" with scenarios {
  set_time_limit(5m)
  two_worlds.run(play, worlds => {
    (room, (di, _), (gus, _)) =
      (set_up_flags(), invited("di", :member, 1), invited("gus", :facilitator, 2))
    _ = worlds.secretly(
      owner: room.ann,
      outsiders: [di, room.fay, gus, anonymous()],
      () => room.ann.post_call(Server.catching_up.set_read(room.talk_id, true)),
    )
    for facilitator in [copy room.fay, gus] { try_to_mark_ann(facilitator, room) }
  })
}

fn try_to_mark_ann(outsider: TestClient, room: Room) {
  _ = outsider.post_call(Server.attendance.mark_rest_present(room.talk_id, [room.ann_id]))
  _ = outsider.post_call(Server.attendance.mark(room.ann_id, room.talk_id, :absent))
}

test "no other member, or other table's facilitator, can tell whether a member was there"
    with scenarios {
  set_time_limit(5m)
  presence = each(Presence.absent, Presence.present)
  two_worlds.run(play, worlds => {
    (room, (di, _), (gus, _)) =
      (set_up_flags(), invited("di", :member, 1), invited("gus", :facilitator, 2))
    _ = worlds.secretly(
      owner: room.ann,
      outsiders: [di, gus, anonymous()],
      () => room.fay.post_call(Server.attendance.mark(room.ann_id, room.talk_id, presence)),
    )
    try_to_mark_ann(gus, room)
  })
}

test "only a member and the secretariat can tell whether that member watched a replay"
    with scenarios {
  set_time_limit(5m)
  two_worlds.run(play, worlds => {
    (room, (di, _)) = (set_up_flags(), invited("di", :member, 1))
    id = room.admin.send(
      Server.screenings.add(screening_details(room.topic_id, [room.talk_id], "2027-02-28 18:00"))
    )
    _ = worlds.secretly(
      owner: room.ann,
      outsiders: [di, room.fay, anonymous()],
      () => room.admin.post_call(Server.watching.mark(room.ann_id, id, room.talk_id, true)),
    )
    try_to_mark_ann(room.fay, room)
  })
}

const only_for_the_secretariat = """
  /_calls/board/* /_calls/planning/* /_calls/reminders/* /_calls/screenings/* /_calls/watching/*
  /_calls/people/* /_calls/topics/* /_calls/talks/* /_calls/catching_up/of_member
  except /_calls/topics/list /_calls/talks/list /_calls/screenings/list
  """

// This is called for each of two members, on one server.
fn set_up_users(name: Str) -> Customer {
  ((member, member_id), (signed_out, _), admin) =
    (invited(name, :member, 1), invited("old-{name}"), signed_in("admin"))
  expect signed_out.post("/_calls/sign_out", "").status() == 204
  (facilitator, _) = invited("facilitator-{name}", :facilitator, 1)
  (leaver, leaver_id) = invited("left-{name}", :secretariat)
  talk_id = copy member.send(Server.talks.list())[0].id
  facilitator.send(Server.attendance.mark(member_id, talk_id, :absent))
  member.send(Server.catching_up.set_read(talk_id, true))
  repeat = copy member.send(Server.screenings.list())[0].details
  screening_id = admin.send(Server.screenings.add(repeat))
  admin.send(Server.watching.mark_all_begun(member_id, screening_id))
  Customer {
    people: [member],
    staff: [copy admin, copy facilitator],
    staff_only: [only_for_the_secretariat, "/_calls/attendance/*"],
    refused: [(signed_out, "/_calls/account/me"), (facilitator, only_for_the_secretariat)],
    leavers: [(leaver, admin.new_call(Server.people.set_has_left(leaver_id, true)))],
  }
}

// The two members share one programme.
fn play_with_a_programme(scene: fn()) {
  play(() => {
    admin = signed_in("admin")
    peat = admin.send(Server.topics.add(topic_details("Peat", ["For", "Against"])))
    bogs = admin.send(Server.talks.add(talk_details(peat, 1, "Bogs")))
    turf = admin.send(Server.talks.add(talk_details(peat, 2, "Turf")))
    _ = admin.send(Server.screenings.add(screening_details(peat, [bogs, turf], "2027-02-28 18:00")))
    scene()
  })
}
