// A small assembly that has all its talks on Saturday 6 March. Peat is discussed on 20 March, and
// its talks are A (For, 10:00, 20 minutes), B (Against, 11:00, 30) and C (Against, 12:00, 10).
// Fay facilitates table 1, where Ann and Bo sit.
import server/scenarios { TestClient }
import ./attendance
import ./helpers { invited, signed_in, talk_details, topic_details, wait_until }
import ./talks
import ./topics

pub data PeatDay {
  admin: TestClient,
  fay: TestClient,
  ann: TestClient,
  ann_id: Text,
  bo_id: Text,
  peat_id: Text,
  a: Text,
  b: Text,
  c: Text,
}

// Nobody has any marks yet.
pub fn set_up_peat_day(now: Str = "2027-03-13 10:00") -> PeatDay {
  wait_until(now)
  (admin, (fay, _), (ann, ann_id), (_, bo_id)) = (
    signed_in("admin"),
    invited("fay", :facilitator, 1),
    invited("ann", :member, 1),
    invited("bo", :member, 1),
  )
  peat = topic_details("Peat", ["For", "Against"], discussion: "2027-03-20 14:00")
  peat_id = admin.send(Server.topics.add(peat))
  a = admin.send(Server.talks.add(talk_details(peat_id, 1, "A", 20, "2027-03-06 10:00")))
  b = admin.send(Server.talks.add(talk_details(peat_id, 2, "B", 30, "2027-03-06 11:00")))
  c = admin.send(Server.talks.add(talk_details(peat_id, 2, "C", 10, "2027-03-06 12:00")))
  PeatDay { admin, fay, ann, ann_id, bo_id, peat_id, a, b, c }
}

pub fn PeatDay.mark_present(self, member_id: Str, talk_ids: [Text]) {
  for talk_id in talk_ids {
    @fay.send(Server.attendance.mark(member_id, talk_id, :present))
  }
}
