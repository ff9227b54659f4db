// The queue outlasts a release, so it may hold three kinds of reminder that this one wouldn't leave
// there.
part of outbox

// 1. One that holds its whole mail, which may be out of date. Its ids read as "", which is
//    nobody's,
// so it isn't sent.
Reminder is Json {
  is_saved = true
  removed = ["address", "subject", "text"]
}

// 2. One for a member who hasn't accepted. So each try asks again, though `reminders.send` has.
fn address_if_accepted(member_id: Str) -> Text? { address_of(database.members().get(member_id)) }

// 3. One that was given up on, and may still be needed. So each start tries those again.
fn retry_given_up() {
  if database.jobs().count_given_up(Outbox {}) > 0 {
    database.change(rules.no_caller(), (_, tx) => Outbox {}.retry_all_now(edit tx))
  }
}
