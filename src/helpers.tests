// What any scene may need. Scenes run the real main on a simulated network, disk and clock. For an
// assembly that's ready to use, see peat_day.tests.
import test_tabs { BrowserTab }
import server/scenarios {
  Checkpoint, TestClient, anonymous, as_user, becomes_true, checkpoint, last_as_reply, wait,
}
import ../share/clock { at }
import ./account
import ./main
import ./people { ListedPerson, PersonDetails }
import ./person { TableNumber }
import ./programme { TalkDetails, TopicDetails, Viewpoint }
import ./reset
import ./roles { Role }
import ./screenings { ScreeningDetails }

// Starts the server and runs a scene. It begins on Monday 1 March 2027, just after 09:00.
pub fn play(scene: fn()) { scenarios.run(main.main, settings: scene_settings(), scene) }

pub fn scene_settings() -> List<Text> {
  [
    "ADMIN_EMAIL=admin@example.com",
    "ADMIN_PASSWORD=a-password",
    "SMTP={scenarios.mail_relay_address("smtp")}",
    "MAIL_FROM=app@example.com",
    "SITE_URL=https://app.example",
  ]
}

// Until late March, the Irish clock shows UTC.
pub fn time_until(text: Str) -> Duration {
  then = at(text)
  then.day.at(then.time) - Moment.from_ms(checkpoint().at)
}

pub fn wait_until(text: Str) { wait(time_until(text)) }

// ## People

// `scene_settings` adds the first of the secretariat, who is `signed_in("admin")`.
pub fn signed_in(name: Str) -> TestClient {
  signing_in = Server.account.sign_in("{name}@example.com", "a-password")
  as_user(name).with_login(anonymous().post_call(signing_in))
}

// Returns someone whom the secretariat has invited, and their account's id.
pub fn invited(
  name: Str,
  role: Role = :member,
  table_number: TableNumber? = none,
) -> (TestClient, Text) {
  (admin, since) = (signed_in("admin"), checkpoint())
  _ = admin.send(Server.people.invite("{name}@example.com", PersonDetails {
    name,
    role,
    table_number,
  }))

  anonymous().send(Server.reset.set_password(mailed_code(name, since), "a-password"))
  (signed_in(name), listed(admin, name).id)
}

pub fn listed(staff: TestClient, name: Str) -> ListedPerson {
  everyone = staff.send(Server.people.list())
  everyone.first_where(it => it.email == "{name}@example.com") else panic("not listed")
}

// Returns the code in the newest mail to them, which starts with a link that ends in it.
pub fn mailed_code(name: Str, since: Checkpoint, domain: Str = "example.com") -> Text {
  to_them: Text = "MAIL {name}@{domain}"
  expect becomes_true(20s, () => not since.outgoing_calls(to_them).is_empty())
  line = copy last_as_reply(since.outgoing_calls(to_them)).body.lines()[0]
  Text(line.cut('#').1 else panic("no link"))
}

pub fn sign_in_by_form(tab: BrowserTab, name: Str, password: Str) {
  tab.type("Email", "{name}@example.com")
  tab.type("Password", password)
  tab.click("Sign in")
}

// ## What the secretariat types

// The viewpoints get the ids 1, 2 and so on.
pub fn topic_details(
  title: Str,
  names: [Str],
  discussion: Str = "2027-03-06 14:00",
) -> TopicDetails {
  var viewpoints = List<Viewpoint>()
  for index, name in names { viewpoints.push(Viewpoint { id: index + 1, name }) }
  TopicDetails { title, question: "", discussion: at(discussion), viewpoints }
}

// Unless it's given a time, the talk was on the Saturday before the scene begins.
pub fn talk_details(
  topic_id: Str,
  viewpoint_id: Int,
  title: Str,
  minutes: Int = 20,
  starts: Str = "2027-02-27 10:00",
) -> TalkDetails {
  TalkDetails { topic_id, viewpoint_id, title, speaker: "Dr Walsh", starts: at(starts), minutes }
}

pub fn screening_details(
  topic_id: Str,
  talk_ids: [Text],
  starts: Str = "2027-03-20 09:00",
  place: Str = "Room 2",
) -> ScreeningDetails {
  ScreeningDetails { topic_id, starts: at(starts), place, talk_ids }
}
