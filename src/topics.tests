import test_tabs { css }
import server/scenarios
import ./helpers { invited, play, signed_in, topic_details }
import ./roles { Role }

test "a member sees the topics in the order that they're discussed" with scenarios, test_tabs {
  play(() => {
    (admin, tab) = (signed_in("admin"), invited("ann").0.open_tab("/programme"))
    expect tab.is_visible("No topics have been listed yet.")
    _ = admin.send(
      Server.topics.add(topic_details("Rivers", ["Dredge", "Rewild"], "2027-04-10 10:00"))
    )
    _ = admin.send(Server.topics.add(topic_details("Peat", ["Rewet", "Keep cutting"])))
    tab.reload()
    expect tab.texts(css(".topic h2")) == ["Peat", "Rivers"]
    expect tab.texts(css(".topic h3")) == ["Rewet", "Keep cutting", "Dredge", "Rewild"]
  })
}

test "a viewpoint can't be listed twice" with scenarios {
  play(() => {
    adding = Server.topics.add(topic_details("Peat", ["Rewet", "Cut", "REWET"]))
    expect signed_in("admin").send(adding) fails e and e.message == "“REWET” is listed twice."
  })
}

test "the secretariat adds a topic, edits its viewpoints and deletes it" with scenarios, test_tabs {
  play(() => {
    tab = signed_in("admin").open_tab("/programme")
    tab.click("Add a topic")
    tab.type("Topic", "Peat")
    tab.type("Day of the discussion", "2027-03-06")
    tab.type("Time", "14:30")
    tab.type("Viewpoint 1", "Rewet")
    tab.type("Viewpoint 2", "Keep cutting")
    expect tab.is_disabled("Remove viewpoint 1")
    tab.click("Save topic")
    expect tab.is_visible("Discussion: Sat 6 March, 14:30")

    tab.click("Edit Peat")
    tab.click("Add a viewpoint")
    tab.type("Viewpoint 3", "Pay to stop")
    tab.click("Remove viewpoint 1")
    tab.click("Save topic")
    expect tab.texts(css(".topic h3")) == ["Keep cutting", "Pay to stop"]

    tab.click("Edit Peat")
    tab.click("Delete topic")
    tab.click("Delete")
    expect tab.is_visible("No topics have been listed yet.")
  })
}

test "a topic can't be edited or deleted from a screen that's behind" with scenarios {
  play(() => {
    admin = signed_in("admin")
    first = topic_details("Peat", ["Rewet", "Cut"])
    id = admin.send(Server.topics.add(first))
    _ = admin.send(Server.topics.update(id, Edit.of(first, TopicDetails {
      ..first,
      title: "Bogs",
    })))

    late = Edit.of(first, TopicDetails { ..first, title: "Turf" })
    expect admin.send(Server.topics.update(id, late)) fails e and e.code == "changed_elsewhere"
    expect admin.send(Server.topics.delete(id, Seen.of(first))) fails e
      and e.code == "changed_elsewhere"
    expect admin.send(Server.topics.list()).map(topic => topic.title) == ["Bogs"]
  })
}

test "a member or a facilitator can't change a topic" with scenarios, test_tabs {
  play(() => {
    details = topic_details("Peat", ["Rewet", "Cut"])
    id = signed_in("admin").send(Server.topics.add(details))
    (ann, _) = invited("ann", each(Role.member, Role.facilitator))
    tab = ann.open_tab("/programme")
    expect tab.is_visible("Peat") and tab.count(css("main button")) == 0
    expect ann.send(Server.topics.add(details)) fails e and e.kind is :forbidden
    expect ann.send(Server.topics.update(id, Edit.of(details, details))) fails e
      and e.kind is :forbidden
    expect ann.send(Server.topics.delete(id, Seen.of(details))) fails e and e.kind is :forbidden
  })
}
