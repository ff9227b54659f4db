import tasks
import server/scenarios { TestClient, anonymous, kill, start, wait }
import ./account { signed_in }
import ./main { play }
import ./people { invited }
import ./talks { talk_details }
import ./topics { topic_details }

with scenarios

// Fay facilitates table 1, where Ann and Bo sit. Cy is at table 2. One talk has been given.
data Room {
  admin: TestClient,
  fay: TestClient,
  ann: TestClient,
  ann_id: Text,
  bo_id: Text,
  cy_id: Text,
  topic_id: Text,
  talk_id: Text,
}

fn set_up() -> Room {
  (admin, (fay, _), (ann, ann_id)) =
    (signed_in("admin"), invited("fay", :facilitator, 1), invited("ann", :member, 1))
  (bo_id, cy_id) = (invited("bo", :member, 1).1, invited("cy", :member, 2).1)
  topic_id = admin.send(Server.topics.add(topic_details("Peat", ["Rewet", "Cut"])))
  talk_id = admin.send(Server.talks.add(talk_details(topic_id, 1, "Bogs")))
  Room { admin, fay, ann, ann_id, bo_id, cy_id, topic_id, talk_id }
}

// Ann's, Bo's and Cy's marks, as the secretariat sees them.
fn Room.marks(self) -> List<Presence?> {
  @admin.send(Server.attendance.register(@talk_id)).lines.map(line => line.presence)
}

test "a facilitator marks only their own table, and a member marks nobody" {
  play(() => {
    room = set_up()
    Room { fay, ann, ann_id, cy_id, talk_id, .. } = room
    expect fay.send(Server.attendance.register(talk_id)).lines.map(line => line.name)
      == ["ann", "bo"]
    expect fay.send(Server.attendance.mark(cy_id, talk_id, :present)) fails e
      and e.kind is :forbidden
    expect fay.send(Server.attendance.mark_rest_present(talk_id, [ann_id, cy_id])) fails e
      and e.kind is :forbidden
    expect ann.send(Server.attendance.mark(ann_id, talk_id, :present)) fails e
      and e.kind is :forbidden
    expect ann.send(Server.attendance.mark_rest_present(talk_id, [ann_id])) fails e
      and e.kind is :forbidden
    expect ann.send(Server.attendance.register(talk_id)) fails e and e.kind is :forbidden
    expect ann.send(Server.attendance.progress()) fails e and e.kind is :forbidden
    expect anonymous().send(Server.attendance.register(talk_id)) fails e and e.kind is :signed_out
    expect room.marks() == [none, none, none]
  })
}

test "a facilitator who has no table doesn't get the members who have none" {
  play(() => {
    (room, (gus, _), (_, di_id)) = (set_up(), invited("gus", :facilitator), invited("di"))
    expect gus.send(Server.attendance.register(room.talk_id)).lines.is_empty()
    expect gus.send(Server.attendance.mark(di_id, room.talk_id, :present)) fails e
      and e.kind is :forbidden
  })
}

test "a member who moves table takes their marks with them" {
  play(() => {
    room = set_up()
    room.fay.send(Server.attendance.mark(room.ann_id, room.talk_id, :present))
    room.admin.send(Server.people.seat([room.ann_id], 2))
    expect room.fay.send(Server.attendance.mark(room.ann_id, room.talk_id, :absent)) fails e
      and e.message == "That member isn't at your table now."
    expect room.marks() == [:present, none, none]
  })
}

test "a register opens when its talk begins" {
  play(() => {
    room = set_up()
    talk_id = room.admin.send(
      Server.talks.add(talk_details(room.topic_id, 2, "Turf", starts: "2027-03-01 10:00"))
    )
    for call in [
      Server.attendance.mark(room.ann_id, talk_id, :present),
      Server.attendance.mark_rest_present(talk_id, [room.bo_id]),
    ] {
      expect room.fay.send(call) fails e
        and e.message == "That talk doesn't begin until Mon 1 March, 10:00."
    }

    wait(1h)
    room.fay.send(Server.attendance.mark(room.ann_id, talk_id, :present))
  })
}

test "marking the rest present never overwrites an absence that's marked at the same time" {
  play(() => {
    simulate(only: [], () => {
      room = set_up()
      clients = [copy room.fay, copy room.admin]
      racing = [
        Server.attendance.mark_rest_present(room.talk_id, [room.ann_id, room.bo_id]),
        Server.attendance.mark(room.bo_id, room.talk_id, :absent),
      ]
      statuses = tasks.map_index(2, i => clients[i].post_call(racing[i]).status())
      expect statuses == [200, 200] and room.marks() == [:present, :absent, none]
    })
  })
}

test "a mark that's sent again after a restart doesn't undo a later correction" {
  play(() => {
    room = set_up()
    same_call = room.fay.with_header("idempotency-key", "first-mark")
    same_call.send(Server.attendance.mark(room.ann_id, room.talk_id, :absent))
    room.admin.send(Server.attendance.mark(room.ann_id, room.talk_id, :present))
    kill()
    start([])
    same_call.send(Server.attendance.mark(room.ann_id, room.talk_id, :absent))
    expect room.marks() == [:present, none, none]
  })
}
