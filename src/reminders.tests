import tasks
import test_tabs { css }
import server/scenarios {
  Behavior, Checkpoint, PeerResponse, anonymous, becomes_true, checkpoint, kill, last_as_reply,
  set_peer, set_peer_behavior, start, wait,
}
import ../share/clock { at }
import ./board
import ./catching_up
import ./helpers { invited, mailed_code, play, signed_in, talk_details, wait_until }
import ./peat_day { PeatDay, set_up_ann_and_cy_behind, set_up_peat_day, set_up_two_tables }
import ./people { PersonDetails }
import ./programme { TalkDetails }
import ./reset
import ./talks

with scenarios

fn mail_counts(since: Checkpoint) -> List<Int> {
  ["ann", "bo", "cy", "fay"].map(name => Int(since.outgoing_calls("MAIL {name}@example.com").size))
}

test "each member who is behind is emailed their own gaps, and nobody else is" with test_tabs {
  play(() => {
    day = set_up_ann_and_cy_behind()
    (tab, since) = (day.admin.open_tab("/discussions/{day.peat_id}"), checkpoint())
    tab.click("Email reminders")
    expect tab.is_visible("Email 2 members?")
    tab.click("Send")
    expect tab.is_visible("Reminders are on their way to 2 members.")
    expect tab.is_visible("Last sent Sat 13 March, 10:00")
    wait(1m)
    expect mail_counts(since) == [1, 0, 1, 0]
    expect last_as_reply(since.outgoing_calls("MAIL ann@example.com")).body.lines() == [
      "Dear ann,",
      "",
      "The assembly discusses “Peat” on Sat 20 March, 14:00. Here is the shortest talk for each viewpoint that isn't on your record yet.",
      "",
      "Against",
      "“C”, by Dr Walsh (10 min)",
      "",
      "When you've read a transcript, tick it off at https://app.example/record",
    ]
  })
}

test "of talks that are equally short, the record, the board and the mail all offer the first listed" {
  play(() => {
    day = set_up_ann_and_cy_behind()

    // C is neither the first nor the last of these by its title, or by when it was given.
    for (title, starts) in [("As short", "2027-03-05 10:00"), ("Tied", "2027-03-07 10:00")] {
      _ = day.add_talk(2, title, 10, starts)
    }

    offered = copy day.ann.send(Server.catching_up.mine()).topics[0].viewpoints[1].hearing
    expect offered is :missed(talk) and talk.title == "C"
    members = day.admin.send(Server.board.discussion(day.peat_id)).members
    expect members[0].coverage.hearings[1] == offered

    since = checkpoint()
    _ = day.admin.send(Server.reminders.send(day.peat_id))
    wait(1m)
    expect last_as_reply(since.outgoing_calls("MAIL ann@example.com")).contains("Against\n“C”")
  })
}

test "a reminder links to the transcript of the talk that it offers" {
  play(() => {
    (day, link) = (set_up_ann_and_cy_behind(), "https://assembly.example/brief")
    brief = TalkDetails { ..talk_details(day.peat_id, 2, "Brief", 5), transcript: link }
    _ = day.admin.send(Server.talks.add(brief))
    since = checkpoint()
    _ = day.admin.send(Server.reminders.send(day.peat_id))
    wait(1m)
    expect last_as_reply(since.outgoing_calls("MAIL cy@example.com")).body.lines()[4..10]
      == ["For", "“A”, by Dr Walsh (20 min)", "", "Against", "“Brief”, by Dr Walsh (5 min)", link]
  })
}

test "if two people send reminders at once, members get one, and later ones skip who has caught up" {
  play(() => {
    day = set_up_ann_and_cy_behind()
    (senders, since) = ([copy day.admin, signed_in("admin")], checkpoint())
    replies = tasks.map_index(2, i => senders[i].post_call(Server.reminders.send(day.peat_id)))
    expect replies.count(reply => reply.status() == 200) == 1
    expect replies.any(
      reply => reply.contains("Reminders went out at 10:00. Leave an hour before sending more.")
    )

    day.ann_reads(day.c)
    wait(1h)
    expect day.admin.send(Server.reminders.send(day.peat_id)) == 1
    wait(1m)
    expect mail_counts(since) == [1, 0, 2, 0]
  })
}

test "only the secretariat sends reminders, and not once the discussion's day has passed"
    with test_tabs {
  play(() => {
    day = set_up_ann_and_cy_behind()
    sending = Server.reminders.send(day.peat_id)
    for outsider in [copy day.ann, copy day.fay] {
      expect outsider.send(sending) fails e and e.kind is :forbidden
    }

    wait_until("2027-03-20 23:00")
    expect day.admin.send(sending) == 2
    wait(1h)
    expect day.admin.send(sending) fails e and e.message == "That topic has already been discussed."
    tab = day.admin.open_tab("/discussions/{day.peat_id}")
    expect tab.is_visible("Discussion yesterday · Sat 20 March, 14:00")
      and not tab.is_visible("Email reminders")
  })
}

test "a reminder that's held up skips whoever has caught up or left since, and any invitee" {
  play(() => {
    (day, (_, eve_id)) = (set_up_ann_and_cy_behind(), invited("eve"))
    _ = day.admin.send(Server.people.invite("mistyped@example.com", PersonDetails { name: "Di" }))
    di = day.admin.send(Server.people.list()).first_where(it => it.status is :invited)
      else panic("not listed")
    wait(1m)
    set_peer("smtp", :down)
    expect day.admin.send(Server.reminders.send(day.peat_id)) == 3
    wait(1m)

    day.ann_reads(day.c)
    day.admin.send(Server.people.withdraw(di.id))
    day.admin.send(Server.people.set_has_left(eve_id, true))
    since = checkpoint()
    set_peer("smtp", :ok)
    wait(15m)
    expect since.outgoing_calls("MAIL mistyped@example.com").is_empty()
    expect since.outgoing_calls("MAIL eve@example.com").is_empty()
    expect mail_counts(since) == [0, 0, 1, 0]
  })
}

// One header of each mail that the relay has taken for them.
fn headers(since: Checkpoint, name: Str, header: Str) -> List<Text> {
  since.outgoing_calls("MAIL {name}@example.com").map(sent => last_as_reply([sent]).header(header))
}

test "two topics' reminders that are held up both go, under different Message-IDs" {
  play(() => {
    day = set_up_peat_day()
    (water_id, _) = day.add_water()
    set_peer("smtp", :down)
    _ = day.admin.send(Server.reminders.send(day.peat_id))
    _ = day.admin.send(Server.reminders.send(water_id))
    wait(1m)

    since = checkpoint()
    set_peer("smtp", :ok)
    wait(15m)
    bodies = since.outgoing_calls("MAIL ann@example.com").map(sent => last_as_reply([sent]).body)
    expect bodies.size == 2
    expect ["“Peat”", "“Water”"].all(title => bodies.count(body => body.contains(title)) == 1)
    expect Set.of(headers(since, "ann", "message-id")).size == 2
  })
}

test "no two reminders for one topic share a Message-ID, whoever they're for" {
  play(() => {
    (day, since) = (set_up_peat_day(), checkpoint())
    for _ in 0..2 {
      expect day.admin.send(Server.reminders.send(day.peat_id)) == 2
      wait(61m)
    }

    ids = headers(since, "ann", "message-id") + headers(since, "bo", "message-id")
    expect ids.size == 4 and Set.of(ids).size == 4
  })
}

test "reminders that are sent twice while the relay is down reach each member once" {
  play(() => {
    day = set_up_peat_day()
    set_peer("smtp", :down)
    for _ in 0..2 {
      expect day.admin.send(Server.reminders.send(day.peat_id)) == 2
      wait(61m)
    }

    since = checkpoint()
    set_peer("smtp", :ok)
    wait(15m)
    expect mail_counts(since) == [1, 1, 0, 0]
  })
}

// ## Long outages and refusals

test "a reminder waits for as long as the relay is down, until the discussion's day has passed" {
  play(() => {
    day = set_up_two_tables()
    (is_back_at, count) =
      each(("2027-03-16 18:00", 1), ("2027-03-20 09:00", 1), ("2027-03-21 00:00", 0))
    since = checkpoint()
    set_peer("smtp", :down)
    expect day.admin.send(Server.reminders.send(day.peat_id)) == 3
    wait_until(is_back_at)
    set_peer("smtp", :ok)
    wait(1h)
    expect mail_counts(since) == [count, count, count, 0]
  })
}

// Has the relay give this answer for one member's address.
fn answer_for(name: Str, response: PeerResponse) {
  set_peer_behavior("smtp", Behavior { response, path: "{name}@example.com" }, optional: true)
}

// Everyone on a discussion's page, with their labels.
fn names_on(day: PeatDay, topic_id: Str) -> List<Text> {
  tab = day.admin.open_tab("/discussions/{topic_id}")
  tab.click("Show everyone")
  names = tab.texts(css("tbody td:first-child")).sorted()
  tab.close()
  names
}

test "a reminder that the relay refuses is shown, until that topic's are next sent" with test_tabs {
  play(() => {
    day = set_up_two_tables()
    (water_id, _) = day.add_water()
    since = checkpoint()
    answer_for("ann", :status(550))
    _ = day.admin.send(Server.reminders.send(day.peat_id))
    wait(1m)
    expect mail_counts(since) == [0, 1, 1, 0]
    expect names_on(day, day.peat_id) == ["ann Reminder refused", "bo", "cy"]
    expect names_on(day, water_id) == ["ann", "bo", "cy"]

    // Neither a restart, a mailing that's refused nor another topic's takes the label away.
    kill()
    start([])
    answer_for("ann", :ok)
    expect day.admin.send(Server.reminders.send(day.peat_id)) fails _
    _ = day.admin.send(Server.reminders.send(water_id))
    wait(1h)
    expect mail_counts(since) == [1, 2, 2, 0]
    expect names_on(day, day.peat_id) == ["ann Reminder refused", "bo", "cy"]

    _ = day.admin.send(Server.reminders.send(day.peat_id))
    wait(1m)
    expect mail_counts(since) == [2, 3, 3, 0] and names_on(day, day.peat_id) == ["ann", "bo", "cy"]
  })
}

test "after an answer that may be the relay's own trouble, a reminder waits with no label"
    with test_tabs {
  play(() => {
    (day, since) = (set_up_peat_day(), checkpoint())
    answer_for("ann", :status(554))
    _ = day.admin.send(Server.reminders.send(day.peat_id))
    wait(1m)
    expect mail_counts(since) == [0, 1, 0, 0]
    wait(24h)
    expect names_on(day, day.peat_id) == ["ann", "bo"]

    answer_for("ann", :ok)
    wait(1h)
    expect mail_counts(since) == [1, 1, 0, 0]
  })
}

test "a refusal is still shown once everyone has caught up, when there's nothing to send"
    with test_tabs {
  play(() => {
    day = set_up_peat_day()
    answer_for("ann", :status(550))
    _ = day.admin.send(Server.reminders.send(day.peat_id))
    wait(1m)
    for member_id in [day.ann_id, day.bo_id] { day.mark_present(member_id, [day.a, day.b]) }
    wait(1h)

    tab = day.admin.open_tab("/discussions/{day.peat_id}")
    expect tab.texts(css(".reach .success")) == ["Nobody has missed it.", "Nobody has missed it."]
    expect not tab.is_visible("Email reminders")
    expect day.admin.send(Server.reminders.send(day.peat_id)) fails e
      and e.message == "Nobody needs a reminder now."
    expect names_on(day, day.peat_id) == ["ann Reminder refused", "bo"]
  })
}

test "a mailing that's saved is accounted for, even if the server crashes or its disk fails" {
  set_time_limit(5m)
  play(() => {
    (day, since) = (set_up_peat_day(), checkpoint())
    answer_for("ann", :status(550))
    simulate(() => {
      _ = day.admin.post_call(Server.reminders.send(day.peat_id))
      wait(1s)
    })

    wait(1h, jumps: 20)
    shown = day.admin.send(Server.board.discussion(day.peat_id))
    was_saved = shown.last_reminded is not none
    expect shown.members.map(member => member.is_reminder_refused) == [was_saved, false]

    // A crash can repeat a mail, under the same Message-ID.
    expect Set.of(headers(since, "bo", "message-id")).size == if was_saved { 1 } else { 0 }
  })
}

// The relay is down, or else takes Bo's mail and gives Ann's this answer.
type Relay = down | takes | defers | refuses | blocks

// Something happens, and then that many days pass.
data Spell { relay: Relay, sends: Bool, restarts: Bool, days: Days }
type Days = Int where 0 <= it <= 5

fn set_relay(relay: Relay) {
  set_peer("smtp", if relay is :down { :down } else { :ok }, optional: true)
  match relay {
    :down => {}
    :takes => answer_for("ann", :ok)
    :defers => answer_for("ann", :status(451))
    :refuses => answer_for("ann", :status(550))
    :blocks => answer_for("ann", :status(554))
  }
}

test "whatever the relay does, a reminder that's still needed goes once or is shown as refused" (
  spells: [Spell; 4],
) with test_tabs {
  set_time_limit(5m)
  play(() => {
    day = set_up_peat_day()
    day.edit_peat((edit it) => it.discussion = at("2027-05-01 14:00"))
    var since = checkpoint(), was_refused = false
    for index, spell in spells {
      set_relay(spell.relay)
      if index == 0 or spell.sends {
        (since, was_refused) = (checkpoint(), false)
        _ = day.admin.send(Server.reminders.send(day.peat_id))
      }

      if spell.restarts {
        wait(1m)
        kill()
        start([])
      }

      wait(2h + 24h * spell.days, jumps: 20)
      was_refused = was_refused or (spell.relay is :refuses and mail_counts(since)[0] == 0)
    }

    // Whatever is still waiting goes now.
    set_relay(:takes)
    wait(1h)
    expect mail_counts(since) == [if was_refused { 0 } else { 1 }, 1, 0, 0]
    expect names_on(day, day.peat_id)
      == [if was_refused { "ann Reminder refused" } else { "ann" }, "bo"]
  })
}

// ## Members who haven't accepted

// Bo is caught up, and Di is behind. Returns the code in her invitation.
fn invite_di(day: PeatDay) -> Text {
  day.mark_present(day.bo_id, [day.a, day.b])
  since = checkpoint()
  _ = day.admin.send(Server.people.invite("di@example.com", PersonDetails { name: "Di" }))
  mailed_code("di", since)
}

test "a member who hasn't accepted counts as behind, but is flagged and not emailed"
    with test_tabs {
  play(() => {
    day = set_up_peat_day()
    _ = invite_di(day)
    (tab, since) = (day.admin.open_tab("/"), checkpoint())
    expect tab.is_visible("2 of 3 to catch up")
    tab.click("Peat")
    expect tab.texts(css("tbody td:first-child")) == ["ann", "Di Can't be emailed"]
    tab.click("Email reminders")
    expect tab.is_visible("Email 1 member?")
    tab.click("Send")
    expect tab.is_visible("Reminders are on their way to 1 member.")
    wait(15m)
    expect since.outgoing_calls("MAIL").size == 1 and mail_counts(since) == [1, 0, 0, 0]
  })
}

test "if only such members are behind, sending is refused, and doesn't start the hour's wait"
    with test_tabs {
  play(() => {
    day = set_up_peat_day()
    code = invite_di(day)
    day.mark_present(day.ann_id, [day.a, day.c])
    (tab, since) = (day.admin.open_tab("/discussions/{day.peat_id}"), checkpoint())
    tab.click("Email reminders")
    expect tab.has_text(
      css("body"),
      "Nobody who is behind has accepted their invitation, so none of them can be emailed.",
    )
    wait(1m)
    expect since.outgoing_calls("MAIL").is_empty()

    anonymous().send(Server.reset.set_password(code, "a-password"))
    expect becomes_true(10s, () => not tab.is_visible("Can't be emailed"))
    tab.click("Email reminders")
    tab.click("Send")
    expect tab.is_visible("Reminders are on their way to 1 member.")
    wait(1m)
    expect since.outgoing_calls("MAIL").size == 1
    expect last_as_reply(since.outgoing_calls("MAIL di@example.com")).body.starts_with("Dear Di,")
  })
}
