import test_tabs { css }
import server/scenarios
import ../share/clock { at }
import ./account { signed_in }
import ./main { play }
import ./people { invited }

// The viewpoints get the ids 1, 2 and so on.
pub fn topic_details(
  title: Str,
  names: [Str],
  discussion: Str = "2027-03-06 14:00",
) -> TopicDetails {
  var viewpoints = List<Viewpoint>()
  for index, name in names { viewpoints.push(Viewpoint { id: index + 1, name }) }
  TopicDetails { title, question: "", discussion: at(discussion), viewpoints }
}

test "a member sees the topics in the order that they're discussed" with scenarios, test_tabs {
  play(() => {
    (admin, tab) = (signed_in("admin"), invited("ann").0.open_tab("/programme"))
    expect tab.is_visible("No topics have been listed yet.")
    _ = admin.send(
      Server.topics.add(topic_details("Rivers", ["Dredge", "Rewild"], "2027-04-10 10:00"))
    )
    _ = admin.send(Server.topics.add(topic_details("Peat", ["Rewet", "Keep cutting"])))
    tab.reload()
    expect tab.texts(css(".topic h2")) == ["Peat", "Rivers"]
    expect tab.texts(css(".topic h3")) == ["Rewet", "Keep cutting", "Dredge", "Rewild"]
  })
}

test "a viewpoint can't be listed twice" with scenarios {
  play(() => {
    adding = Server.topics.add(topic_details("Peat", ["Rewet", "Cut", "REWET"]))
    expect signed_in("admin").send(adding) fails e and e.message == "“REWET” is listed twice."
  })
}
