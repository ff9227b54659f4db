// What outbox_upgrades.stet does. The rest of the queue is tested in reminders.tests.
import error
import tasks
import server/saved_state
import server/scenarios { checkpoint, start, wait }
import ./helpers { scene_settings }
import ./main
import ./peat_day { set_up_peat_day }

// The queue as the first release saved it.
data WholeMail { address: Text, subject: Text, text: Text }

WholeMail is Json { is_saved = true }

data FirstOutbox {}

FirstOutbox is jobs.Queue {
  name = "reminders"
  Value = WholeMail
}

// Ann's reminder holds its whole mail, Bo's is given up on, and Di's waits though she hasn't
// accepted.
fn queue_as_earlier_releases_did() {
  with saved_state.Store = database.open(state.store_options) {
    topic_id = copy database.state().topics_in_order()[0].id
    [_, bo, di] = database.state().serving_members() else panic("there are three")
    database.change(rules.no_caller(), (_, tx) => queue(edit tx, topic_id, bo))
    _ = tasks.within(2s, () => {
      Outbox {}.run_calls(database, :one_peer, _ => fail jobs.give_up(error.other("too late")))
    })

    expect database.jobs().count_given_up(Outbox {}) == 1
    whole = WholeMail { address: "ann@example.com", subject: "Peat", text: "Out of date" }
    database.change(rules.no_caller(), (_, tx) => {
      FirstOutbox {}.add(edit tx, topic_id, whole)
      queue(edit tx, topic_id, di)
    })
  }
}

fn after_any_upgrade() -> u8 {
  if Env.get("UPGRADE") == "yes" {
    queue_as_earlier_releases_did() catch _ { return 1 }
  }

  main.main()
}

test "of the reminders that earlier releases left, only the one that was given up on is sent"
    with scenarios {
  scenarios.run(after_any_upgrade, settings: scene_settings(), () => {
    set_up_peat_day().invite_di()
    wait(1m)
    since = checkpoint()
    start(["UPGRADE=yes"])
    wait(15m)
    expect since.outgoing_calls("MAIL").size == 1
    expect since.outgoing_calls("MAIL bo@example.com").size == 1
  })
}
