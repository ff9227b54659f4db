// What the server saves, and the rules that it follows. Rows are held in memory, and each change is
// synced to a log on disk before the reply is sent.
import calls
import server/members
import server/saved_state
import server/store
import ./programme { Topic }
import ./roles { Role }

// A form shows the message that follows each `where`.
pub type UserName = Text
  where not it.is_blank() and it.char_count() <= 100, "Enter a name of up to 100 characters."

pub type State {
  pub names: store.Table<Text, UserName> = store.Table(),  // by user id
  pub topics: store.Table<Text, Topic> = store.Table(),    // by id
}

pub State is store.Tables

pub const database = saved_state.Database<State>.new()

// Users sign in with an email address that they've shown is theirs. Their session is in a cookie.
pub const store_options: saved_state.Options = saved_state.Options {
  members: members.Options {
    token_transport: :cookie,
    names: :confirmed_emails,
    // This lets the secretariat remove one of their own who has left.
    top_role: Role.secretariat.rank(),
  },
}

pub State is saved_state.Stored {
  keeps_members = true
  keeps_jobs = true
  staff_role = Role.secretariat.rank()

  // This runs after every change, whichever mutation or job made it. If a rule is broken, nothing
  // is saved. A rule with a `proved require` is also proved of every mutation.
  fn rules(before: State, after: State, edit tx: saved_state.Tx) {
    State { names, topics } = after
    is_secretariat = tx.role >= Role.secretariat.rank()

    only_own_name = names.all_changes(before.names, (member_id, _, _) => member_id == tx.user_id)
    tx.guard_rule("only the secretariat names someone else", only_own_name or is_secretariat)

    is_same_programme = topics.all_changes(before.topics, (_, _, _) => false)
    kept_programme = tx.keeps_rule(
      "only the secretariat changes the programme",
      is_secretariat or is_same_programme,
    )
    proved require kept_programme
  }
}

// The topics, in the order that they're discussed.
pub fn State.topics_in_order(self) -> List<Topic> {
  @topics.all().values().sorted_by(topic => topic.discussion)
}

pub fn State.topic(self, id: Str) -> Topic {
  @topics.get(id) else fail calls.not_found("That topic is no longer on the programme.")
}
