import ../share/clock { at }

test "a reminder still prints an older link that isn't valid" {
  link = "https://reader:secret@assembly.example/a"
  talk = Talk {
    id: "a",
    topic_id: "peat",
    viewpoint_id: 1,
    title: "A",
    speaker: "Dr Walsh",
    starts: at("2027-03-06 10:00"),
    minutes: 20,
    transcript: link,
  }

  expect not talk.has_link() and talk_lines(talk) == "“A”, by Dr Walsh (20 min)\n{link}\n"
}
