// An assembly at its real size, with 99 members at 11 tables. Use it to look at the screens:
//
//     echo 'sample_assembly().member.open_tab("/").screenshot("record")' | stet eval src/main.stet
import server/scenarios { TestClient }
import ../share/clock { at }
import ./attendance
import ./helpers { invited, signed_in, talk_details, topic_details }
import ./people { PersonDetails }
import ./programme { TalkDetails, TopicDetails }
import ./screenings { ScreeningDetails }
import ./talks
import ./topics

// The member and the facilitator are both at table 1.
pub data Assembly {
  secretariat: TestClient,
  facilitator: TestClient,
  member: TestClient,
  peat_id: Text,
  screening_id: Text,
}

pub fn sample_assembly() -> Assembly {
  secretariat = signed_in("admin")
  (member, facilitator) = (invited("Dervla", :member, 1).0, invited("Niamh", :facilitator, 1).0)
  for number in 1..99 {
    name: Text = "{first_names[number % 11]} {surnames[number % 9]}"
    details = PersonDetails { name, table_number: number / 9 + 1 }
    _ = secretariat.send(Server.people.invite("member{number}@example.com", details))
  }

  peat_id = add_programme(secretariat)
  mark_attendance(secretariat)
  screening_id = add_screening(secretariat, peat_id)
  Assembly { secretariat, facilitator, member, peat_id, screening_id }
}

const first_names: [Str] = [
  "Seán", "Gráinne", "Piotr", "Ciara", "Tadhg", "Amara", "Eoin", "Máire", "Declan", "Priya",
  "Cathal",
]

const surnames: [Str] = [
  "Murphy", "Ó Briain", "Kelly", "Nowak", "Byrne", "Okafor", "McCarthy", "Doyle", "Fitzgerald",
]

// Each has its topic's place in the list, its viewpoint, title, speaker, minutes and start.
const sample_talks: [(Int, Int, Str, Str, Int, Str)] = [
  (0, 1, "What a drained bog gives off", "Dr Orla Keane, ecologist", 35, "2027-02-27 09:30"),
  (0, 1, "Ten years of rewetting in Offaly", "Martin Egan, project ranger", 15, "2027-02-27 10:15"),
  (0, 2, "Turbary rights and rural homes", "Bríd Flanagan, turf cutter", 25, "2027-02-27 14:00"),
  (0, 2, "Heating a house on a pension", "Tom Devlin, community worker", 12, "2027-02-28 09:30"),
  (0, 3, "Paying for results", "Prof. Anita Rao, economist", 18, "2027-02-28 11:00"),
  (1, 1, "Nitrates in our estuaries", "Dr Liam Foley, hydrologist", 20, "2027-02-28 14:00"),
  (1, 2, "What the limits mean for a dairy farm", "Kate Hennessy, farmer", 20, "2027-03-20 10:00"),
  (2, 1, "Hedgerows as habitat", "Una Breen, botanist", 15, "2027-02-06 10:00"),
  (2, 2, "Sight lines on country roads", "Colm Ryan, county engineer", 10, "2027-02-06 11:00"),
]

// Returns the id of the first topic.
fn add_programme(secretariat: TestClient) -> Text {
  peat = TopicDetails {
    ..topic_details("The future of our peatlands", [
      "Rewet the bogs now",
      "Protect the right to cut turf",
      "Pay landowners to choose",
    ]),
    question: "Should the State end turf cutting on protected bogs, and who should bear the cost?",
  }

  rivers = topic_details(
    "Farming and water quality",
    ["Tighten the limits", "Keep the limits as they are"],
    discussion: "2027-03-21 11:00",
  )
  hedges = topic_details(
    "Hedge cutting",
    ["Keep the summer ban", "Allow cutting by roads"],
    discussion: "2027-02-07 11:00",
  )
  ids = [peat, rivers, hedges].map(details => secretariat.send(Server.topics.add(details)))
  for (topic, viewpoint_id, title, speaker, minutes, starts) in sample_talks {
    details = talk_details(ids[topic], viewpoint_id, title, minutes: minutes, starts: starts)
    transcript = "https://assembly.example/transcripts"
    _ = secretariat.send(Server.talks.add(TalkDetails { ..details, speaker, transcript }))
  }

  copy ids[0]
}

// In the order of their names, every seventh member went home at lunch on the Saturday, every fifth
// missed the Sunday, and every fortieth missed both days. Table 1 has one register still to mark.
fn mark_attendance(secretariat: TestClient) {
  for progress in secretariat.send(Server.attendance.progress()) {
    if not progress.has_begun { continue }
    (id, starts) = (progress.talk.id, progress.talk.starts)
    var present = List<Text>()
    for index, line in secretariat.send(Server.attendance.register(id)).lines {
      if line.table_number == 1 and progress.talk.title == "Nitrates in our estuaries" { continue }
      is_absent = starts.day.day >= 27
        and (index % 40 == 39
          or (index % 7 == 0 and (starts.day.day == 28 or starts.time.hour >= 13))
          or (index % 5 == 0 and starts.day.day == 28))
      if is_absent {
        secretariat.send(Server.attendance.mark(line.member_id, id, :absent))
      } else {
        present.push(line.member_id)
      }
    }

    secretariat.send(Server.attendance.mark_rest_present(id, present))
  }
}

// Its first two replays have begun, and nobody has been marked yet.
fn add_screening(secretariat: TestClient, topic_id: Str) -> Text {
  short_talks = secretariat.send(Server.talks.list())
    .filter(talk => talk.topic_id == topic_id and talk.minutes < 20)
  secretariat.send(Server.screenings.add(ScreeningDetails {
    topic_id,
    starts: at("2027-03-01 08:40"),
    place: "The Garden Room",
    talk_ids: short_talks.map(talk => talk.id),
  }))
}
