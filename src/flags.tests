// "Needs this", on the registers of talks and screenings.
import test_tabs { css }
import server/scenarios { TestClient }
import ../share/clock { at }
import ./account { signed_in }
import ./attendance
import ./main { play }
import ./peat_day { wait_until }
import ./people { PersonDetails, invited }
import ./screenings { ScreeningDetails }
import ./talks { talk_details }
import ./topics { topic_details }

with scenarios

// Peat's talks are A (For) and B (Against) on 6 March, and D (Against) and E (For) on 14 March.
// Fay facilitates table 1, where Ann and Bo sit. Cy is at table 2.
data TwoWeekends {
  admin: TestClient,
  fay: TestClient,
  ann: TestClient,
  ann_id: Text,
  bo_id: Text,
  cy_id: Text,
  peat_id: Text,
  a: Text,
  b: Text,
  d: Text,
  e: Text,
}

// It's 11:00 on 6 March. Everyone attended A, and nobody has a mark for B.
fn as_b_begins() -> TwoWeekends {
  wait_until("2027-03-06 11:00")
  (admin, (fay, _), (ann, ann_id)) =
    (signed_in("admin"), invited("fay", :facilitator, 1), invited("ann", :member, 1))
  (bo_id, cy_id) = (invited("bo", :member, 1).1, invited("cy", :member, 2).1)
  peat = topic_details("Peat", ["For", "Against"], discussion: "2027-03-20 14:00")
  peat_id = admin.send(Server.topics.add(peat))
  a = admin.send(Server.talks.add(talk_details(peat_id, 1, "A", 20, "2027-03-06 10:00")))
  b = admin.send(Server.talks.add(talk_details(peat_id, 2, "B", 30, "2027-03-06 11:00")))
  d = admin.send(Server.talks.add(talk_details(peat_id, 2, "D", 15, "2027-03-14 10:00")))
  e = admin.send(Server.talks.add(talk_details(peat_id, 1, "E", 20, "2027-03-14 11:00")))
  admin.send(Server.attendance.mark_rest_present(a, [ann_id, bo_id, cy_id]))
  TwoWeekends { admin, fay, ann, ann_id, bo_id, cy_id, peat_id, a, b, d, e }
}

// Bo attended B, Ann was absent, and Cy has no mark. Di joined table 1 today, and hasn't accepted.
fn on_13_march() -> TwoWeekends {
  peat = as_b_begins()
  peat.fay.send(Server.attendance.mark(peat.bo_id, peat.b, :present))
  peat.fay.send(Server.attendance.mark(peat.ann_id, peat.b, :absent))
  wait_until("2027-03-13 10:00")
  di = PersonDetails { name: "di", table_number: 1, joined_on: at("2027-03-13 00:00").day }
  _ = peat.admin.send(Server.people.invite("di@example.com", di))
  peat
}

fn TwoWeekends.add_screening(self, starts: Str, talk_ids: [Text]) -> Text {
  details = ScreeningDetails { topic_id: @peat_id, starts: at(starts), place: "Room 2", talk_ids }
  @admin.send(Server.screenings.add(details))
}

test "a screening's register says who needs each replay, and never that they missed it"
    with test_tabs {
  play(() => {
    peat = on_13_march()
    id = peat.add_screening("2027-03-20 09:00", [peat.b, peat.a])
    tab = peat.admin.open_tab("/screenings/{id}")
    expect ["ann", "bo", "cy", "di"].map(name => tab.texts(css("[aria-label={name}] button"))) == [
      ["09:00 B Needs this", "09:30 A"],
      ["09:00 B", "09:30 A"],
      ["09:00 B Needs this", "09:30 A"],
      ["09:00 B Needs this", "09:30 A Needs this"],
    ]
    expect not tab.screen().lower_ascii().contains("missed")
  })
}
