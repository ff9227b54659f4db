import calls { Edit, Seen }
import server/access_test { Customer }
import server/scenarios { TestClient, anonymous }
import server/two_worlds
import ./attendance
import ./catching_up
import ./helpers { invited, play, screening_details, signed_in, talk_details, topic_details }
import ./peat_day { PeatDay, set_up_two_tables }
import ./people { PersonDetails }
import ./record { Presence }
import ./screenings
import ./talks
import ./topics
import ./watching

// This fails if a member can see or change what's another's, or if anyone can use what's only for
// a higher role. It finds each export by itself.
test "each route keeps members apart" with scenarios {
  set_time_limit(5m)
  access_test.run(play_with_a_programme, set_up_users, [
    :shared("/_calls/reset/*"),
    :shared("/_calls/topics/list"),
    :shared("/_calls/talks/list"),
    :shared("/_calls/screenings/list"),
    :shared_input("/_calls/catching_up/set_read", "talk_id"),  // Everyone has the same programme.
  ])
}

// Each test from here on plays a scene twice, changing only a secret, and fails if any route then
// sends an outsider something different.
test "only the secretariat can tell what a member's email address is" with scenarios {
  set_time_limit(5m)
  two_worlds.run(play, worlds => {
    day = set_up_two_tables()
    (admin, outsiders) = (copy day.admin, [copy day.ann, copy day.fay, anonymous()])
    _ = worlds.secretly_either(
      owner: admin,
      outsiders: outsiders,
      () => admin.post_call(Server.people.invite("di@example.com", PersonDetails { name: "Di" })),
      () => admin.post_call(Server.people.invite("dee@example.com", PersonDetails { name: "Di" })),
    )
    for outsider in outsiders { try_the_secretariats_forms(outsider, day) }
  })
}

// two_worlds can't make up the arguments for these.
fn try_the_secretariats_forms(outsider: TestClient, day: PeatDay) {
  (topic, talk) = (day.saved_peat(), day.saved_talk(day.a))
  _ = outsider.post_call(Server.people.invite_members("Di, di@example.com"))
  _ = outsider.post_call(Server.topics.add(topic))
  _ = outsider.post_call(Server.topics.update(day.peat_id, Edit.of(topic, topic)))
  _ = outsider.post_call(Server.topics.delete(day.peat_id, Seen.of(topic)))
  _ = outsider.post_call(Server.talks.add(talk))
  _ = outsider.post_call(Server.talks.update(day.a, Edit.of(talk, talk)))
  _ = outsider.post_call(Server.talks.delete(day.a, Seen.of(talk)))

  shown = screening_details(day.peat_id, [day.a], "2027-03-12 18:00")
  _ = outsider.post_call(Server.screenings.add(shown))
  _ = outsider.post_call(Server.screenings.update("any", Edit.of(shown, shown)))
  _ = outsider.post_call(Server.screenings.delete("any", Seen.of(shown)))
}

// A second talk on the same viewpoint is still to come, and flags whoever hasn't heard the first.
fn set_up_flags() -> PeatDay {
  day = set_up_two_tables()
  _ = day.add_talk(1, "E", 20, "2027-03-14 10:00")
  day
}

test "only a member and the secretariat can tell what that member has read" with scenarios {
  set_time_limit(5m)
  two_worlds.run(play, worlds => {
    (day, (di, _), (gus, _)) =
      (set_up_flags(), invited("di", :member, 1), invited("gus", :facilitator, 2))
    _ = worlds.secretly(
      owner: day.ann,
      outsiders: [di, day.fay, gus, anonymous()],
      () => day.ann.post_call(Server.catching_up.set_read(day.a, true)),
    )
    for facilitator in [copy day.fay, gus] { try_to_mark_ann(facilitator, day) }
  })
}

fn try_to_mark_ann(outsider: TestClient, day: PeatDay) {
  _ = outsider.post_call(Server.attendance.mark_rest_present(day.a, [day.ann_id]))
  _ = outsider.post_call(Server.attendance.mark(day.ann_id, day.a, :absent))
}

test "no other member, or other table's facilitator, can tell whether a member was there"
    with scenarios {
  set_time_limit(5m)
  presence = each(Presence.absent, Presence.present)
  two_worlds.run(play, worlds => {
    (day, (di, _), (gus, _)) =
      (set_up_flags(), invited("di", :member, 1), invited("gus", :facilitator, 2))
    _ = worlds.secretly(
      owner: day.ann,
      outsiders: [di, gus, anonymous()],
      () => day.fay.post_call(Server.attendance.mark(day.ann_id, day.a, presence)),
    )
    try_to_mark_ann(gus, day)
  })
}

test "only a member and the secretariat can tell whether that member watched a replay"
    with scenarios {
  set_time_limit(5m)
  two_worlds.run(play, worlds => {
    (day, (di, _)) = (set_up_flags(), invited("di", :member, 1))
    id = day.add_screening([day.a], "2027-03-12 18:00")
    _ = worlds.secretly(
      owner: day.ann,
      outsiders: [di, day.fay, anonymous()],
      () => day.admin.post_call(Server.watching.mark(day.ann_id, id, day.a, true)),
    )
    try_to_mark_ann(day.fay, day)
  })
}

const only_for_the_secretariat = """
  /_calls/board/* /_calls/planning/* /_calls/reminders/* /_calls/screenings/* /_calls/watching/*
  /_calls/people/* /_calls/topics/* /_calls/talks/* /_calls/catching_up/of_member
  except /_calls/topics/list /_calls/talks/list /_calls/screenings/list
  """

// This is called for each of two members, on one server.
fn set_up_users(name: Str) -> Customer {
  ((member, member_id), (signed_out, _), admin) =
    (invited(name, :member, 1), invited("old-{name}"), signed_in("admin"))
  expect signed_out.post("/_calls/sign_out", "").status() == 204
  (facilitator, _) = invited("facilitator-{name}", :facilitator, 1)
  (leaver, leaver_id) = invited("left-{name}", :secretariat)
  talk_id = copy member.send(Server.talks.list())[0].id
  facilitator.send(Server.attendance.mark(member_id, talk_id, :absent))
  member.send(Server.catching_up.set_read(talk_id, true))
  repeat = copy member.send(Server.screenings.list())[0].details
  screening_id = admin.send(Server.screenings.add(repeat))
  admin.send(Server.watching.mark_all_begun(member_id, screening_id))
  Customer {
    people: [member],
    staff: [copy admin, copy facilitator],
    staff_only: [only_for_the_secretariat, "/_calls/attendance/*"],
    refused: [(signed_out, "/_calls/account/me"), (facilitator, only_for_the_secretariat)],
    leavers: [(leaver, admin.new_call(Server.people.set_has_left(leaver_id, true)))],
  }
}

// The two members share one programme.
fn play_with_a_programme(scene: fn()) {
  play(() => {
    admin = signed_in("admin")
    peat = admin.send(Server.topics.add(topic_details("Peat", ["For", "Against"])))
    bogs = admin.send(Server.talks.add(talk_details(peat, 1, "Bogs")))
    turf = admin.send(Server.talks.add(talk_details(peat, 2, "Turf")))
    _ = admin.send(Server.screenings.add(screening_details(peat, [bogs, turf], "2027-02-28 18:00")))
    scene()
  })
}
