// One discussion, for the secretariat: which viewpoints have been missed, and by whom.
import icons { Icon }
import widgets/dialog
import widgets/toasts
import ../../src/board { Discussion, OpenRegister }
import ../../src/coverage { Hearing }
import ../../src/planning { Plan }
import ../../src/programme { Talk, Topic }
import ../../src/reminders
import ./catch_up_list { CatchUpList }
import ./layout { BackLink, Shell }
import ./room { Room }
import ./screening_form { NewScreeningDialog }
import ./screening_tile { ScreeningTile }
import ./standing { Unpresented, countdown }
import ./talk_text { TalkText }

view DiscussionScreen(topic_id: Text) at "/discussions/{topic_id}" in Shell {
  live discussion = await Server.board.discussion(topic_id)
  live unreachable = await Server.reminders.unreachable()
  live plan = await Server.planning.plan(topic_id)
  live topic = @discussion.topic
  live members = @discussion.members

  <title>{@topic.title}</title>
  <header>
    <hgroup>
      <BackLink href="/discussions">"All discussions"</BackLink>
      <h1>{@topic.title}</h1>
      <p>"Discussion {countdown(@discussion.days_to_go)} · {@topic.discussion.in_words()}"</p>
    </hgroup>
    <PlanButton topic={@topic} suggested={@plan.suggested}/>
    <ReminderButton discussion={@discussion} unreachable={@unreachable}/>
  </header>
  <Unpresented names={@discussion.unpresented}/>
  <OpenRegisters registers={@discussion.open_registers}/>
  if @members.is_empty() {
    <p class="empty">"There are no members yet. " <a href="/people">"Invite them"</a></p>
    <Screenings topic={@topic} plan={@plan}/>
  } else {
    <div class="viewpoints">
      for index, viewpoint in @topic.viewpoints {
        <Reach
          name={viewpoint.name}
          hearings={@members.map(member => member.coverage.hearings[index])}
        />
      }
    </div>
    <Screenings topic={@topic} plan={@plan}/>
    <Room members={@members}/>
    <CatchUpList discussion={@discussion} unreachable={@unreachable}/>
  }
}

view PlanButton(topic: Topic, suggested: List<Text>) {
  // The form keeps the talks that it opened with, though the suggestion may change.
  var opened_with: List<Text>? = none

  <button on.click={@opened_with = suggested}>
    <Icon name={icons.projector}/>"Plan a screening"
  </button>
  if @opened_with is some(talk_ids) {
    <NewScreeningDialog topic={topic} talk_ids={talk_ids} on.close={@opened_with = none}/>
  }
}

view Screenings(topic: Topic, plan: Plan) {
  for planned in plan.screenings key planned.listed.id {
    <ScreeningTile topic={topic} listed={planned.listed} may_edit={true}>
      if planned.forecast is some(forecast) {
        <div>
          match plan.behind {
            0 => "Nobody is behind."
            1 => "It would catch up {forecast.would_catch_up} of the 1 who is behind."
            else => "It would catch up {forecast.would_catch_up} of the {plan.behind} who are behind."
          }
        </div>
        if forecast.ends_too_late {
          <div class="alert warning">"This screening ends after the discussion starts."</div>
        }
      }
    </ScreeningTile>
  }
}

view ReminderButton(discussion: Discussion, unreachable: List<Text>) {
  live behind = discussion.members.filter(member => member.coverage.standing.is_behind())
  live to_email = @behind.count(member => not unreachable.has(member.id))

  action remind() {
    skip if running

    detail =
      "Each gets their own list of the viewpoints they've missed, with the shortest talk for each."

    // With nobody to email, there's nothing to confirm, and the server's refusal says why.
    if @to_email == 0
        or await dialog.confirm(
          "Email {@to_email.with_noun("member", "members")}?",
          detail: detail,
          accept: "Send",
        ) {
      count = await Server.reminders.send(discussion.topic.id)
      toasts.show(
        "Reminders are on their way to {count.with_noun("member", "members")}.",
        kind: :success,
      )
    }
  }

  <div class="row">
    if discussion.last_reminded is some(last) {
      <small class="muted">"Last sent {last.in_words()}"</small>
    }
    if not @behind.is_empty() and discussion.days_to_go >= 0 {
      <button class="primary" on.click={remind()}>
        <Icon name={icons.mail}/>"Email reminders"
      </button>
    }
  </div>
}

view OpenRegisters(registers: List<OpenRegister>) {
  if registers.is_empty() { return }
  <div class="alert warning open-registers">
    <div>
      <strong>"Some members may only look behind because they haven't been marked."</strong>
      for register in registers key register.talk.id {
        <p>
          <a href="/attendance/{register.talk.id}">{register.talk.title}</a>
          ": {register.unmarked} to mark"
        </p>
      }
    </div>
  </div>
}

// How many members one viewpoint has reached. All who haven't heard it are offered the same talk.
view Reach(name: Str, hearings: List<Hearing>) {
  heard = hearings.count(hearing => hearing is :heard(_))

  <div class="viewpoint reach">
    <h2>{name}</h2>
    <p><strong>{heard}</strong> " of {hearings.size} have heard it"</p>
    <progress
      value={heard}
      max={hearings.size}
      aria-label="Members who have heard {name}"
    ></progress>
    match hearings.first_where(hearing => hearing is not :heard(_)) {
      some(:missed(talk)) => <NextTalk lead_in="The shortest way to catch up" talk={talk}/>
      some(:to_come(talk)) => <NextTalk lead_in="Still to come" talk={talk}/>
      some(:no_talk) => <p class="warning">
        "No talk has been listed for it, so nobody can be caught up."
      </p>
      else => <p class="success">"Nobody has missed it."</p>
    }
  </div>
}

view NextTalk(lead_in: Str, talk: Talk) {
  <div>
    <small class="lead-in">{lead_in}</small>
    <TalkText talk={talk}/>
  </div>
}
