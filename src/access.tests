import server/access_test { Customer }
import server/scenarios { anonymous }
import server/two_worlds
import ./account { signed_in }
import ./main { play }
import ./people { PersonDetails, invited }
import ./talks { talk_details }
import ./topics { topic_details }
import ./attendance

// This fails if a member can see or change what's another's, or if anyone can use what's only for
// a higher role. It finds each export by itself.
test "each route keeps members apart" with scenarios {
  set_time_limit(5m)
  access_test.run(play, set_up_users, [
    :shared("/_calls/reset/*"), :shared("/_calls/topics/list"), :shared("/_calls/talks/list"),
  ])
}

// Each test from here on plays a scene twice, changing only a secret, and fails if any route then
// sends an outsider something different.
test "only the secretariat can tell what a member's email address is" with scenarios {
  set_time_limit(5m)
  two_worlds.run(play, worlds => {
    (admin, (bo, _), (fay, _)) = (signed_in("admin"), invited("bo"), invited("fay", :facilitator))
    _ = worlds.secretly_either(
      owner: admin,
      outsiders: [bo, fay, anonymous()],
      () => admin.post_call(Server.people.invite("ann@example.com", PersonDetails { name: "Ann" })),
      () => admin.post_call(Server.people.invite("amy@example.com", PersonDetails { name: "Ann" })),
    )
  })
}

const only_for_the_secretariat = """
  /_calls/people/* /_calls/topics/* /_calls/talks/* except /_calls/topics/list /_calls/talks/list
  """

// This is called for each of two members, on one server.
fn set_up_users(name: Str) -> Customer {
  ((member, member_id), (signed_out, _), admin) =
    (invited(name, :member, 1), invited("old-{name}"), signed_in("admin"))
  expect signed_out.post("/_calls/sign_out", "").status() == 204
  (facilitator, _) = invited("facilitator-{name}", :facilitator, 1)
  (leaver, leaver_id) = invited("left-{name}", :secretariat)
  peat = admin.send(Server.topics.add(topic_details("Peat", ["For", "Against"])))
  talk_id = admin.send(Server.talks.add(talk_details(peat, 1, "Bogs")))
  facilitator.send(Server.attendance.mark(member_id, talk_id, :absent))
  Customer {
    people: [member],
    staff: [copy admin, copy facilitator],
    staff_only: [only_for_the_secretariat, "/_calls/attendance/*"],
    refused: [(signed_out, "/_calls/account/me"), (facilitator, only_for_the_secretariat)],
    leavers: [(leaver, admin.new_call(Server.people.set_has_left(leaver_id, true)))],
  }
}
