// One topic in a member's record, with its viewpoints side by side.
import icons { Icon }
import ../../src/catching_up { TalkRecord, TopicRecord, ViewpointRecord }
import ../../src/coverage { Hearing }
import ../../src/record { is_still_to_mark }
import ./standing { Ring, StandingBadge, countdown, hearing_class }
import ./talk_text { TalkText, TranscriptLink }

pub view TopicRecordCard(shown: TopicRecord, is_mine: Bool, ...article) {
  topic = shown.topic

  <article class="card stack topic" ...>
    <header>
      <Ring hearings={shown.viewpoints.map(it => it.hearing)}/>
      <hgroup>
        <h2>{topic.title}</h2>
        <p>"Discussion {countdown(shown.days_to_go)} · {topic.discussion.in_words()}"</p>
      </hgroup>
      <StandingBadge standing={shown.standing}/>
    </header>
    if not topic.question.is_blank() { <p class="question">{topic.question}</p> }
    <div class="viewpoints">
      for it in shown.viewpoints key it.viewpoint.id {
        <ViewpointTile shown={it} is_mine={is_mine}/>
      }
    </div>
    if shown.viewpoints.any(it => not it.talks.is_empty()) {
      <details>
        <summary aria-label="Every talk on {topic.title}">"Every talk on this topic"</summary>
        <ul class="talks every-talk">
          for it in shown.viewpoints key it.viewpoint.id {
            for listed in it.talks key listed.talk.id {
              <TalkRow listed={listed} viewpoint={it.viewpoint.name} is_mine={is_mine}/>
            }
          }
        </ul>
      </details>
    }
  </article>
}

// The talk that the member heard, or else the one that they should hear.
fn featured_talk(shown: ViewpointRecord) -> TalkRecord? {
  match shown.hearing {
    :heard(talk) | :missed(talk) | :to_come(talk) =>
      shown.talks.first_where(it => it.talk.id == talk.id)
    :no_talk => none
  }
}

// A talk that's lengthened may be under way again, and its tick can still be taken back.
fn has_read_box(listed: TalkRecord) -> Bool { listed.has_ended or listed.is_read }

view ViewpointTile(shown: ViewpointRecord, is_mine: Bool) {
  live featured = featured_talk(shown)

  <div class="viewpoint {hearing_class(shown.hearing)}">
    <Verdict hearing={shown.hearing} featured={@featured}/>
    <h3>{shown.viewpoint.name}</h3>
    if @featured is some(listed) {
      <FeaturedTalk shown={shown} listed={listed} is_mine={is_mine}/>
      <OtherOffers shown={shown} is_mine={is_mine}/>
    } else {
      <p class="muted">"No talk has been listed yet."</p>
    }
  </div>
}

fn how_heard(listed: TalkRecord) -> Str {
  if listed.presence == :present { return "Heard in the room" }
  if listed.watched_at.is_empty() { "Read" } else { "Heard at a screening" }
}

view Verdict(hearing: Hearing, featured: TalkRecord?) {
  <p class="verdict">
    match hearing {
      :heard(_) => {
        <Icon name={icons.circle_check}/>
        if featured is some(listed) { {how_heard(listed)} }
      }
      :missed(_) => { <Icon name={icons.circle_alert}/>"Not heard yet" }
      :to_come(_) | :no_talk => {
        <Icon name={icons.clock}/>
        if featured?.has_begun == true { "Being given now" } else { "Still to come" }
      }
    }
  </p>
}

// One view draws it whether it's missed or heard, so that its box keeps the focus when it's ticked.
view FeaturedTalk(shown: ViewpointRecord, listed: TalkRecord, is_mine: Bool) {
  live is_missed = shown.hearing is :missed(_)
  live lacks_marks =
    shown.talks.any(it => it.has_begun and is_still_to_mark(it.presence, it.joined_later))

  <div class="featured">
    if @is_missed {
      <small class="lead-in">"The shortest way to catch up"</small>
    }
    <TalkText talk={listed.talk}/>
  </div>
  if @is_missed and @lacks_marks {
    <small class="muted unmarked">
      "Attendance hasn't been marked for every talk on this viewpoint, so this may change."
    </small>
  }
  if has_read_box(listed) and listed.presence != :present and listed.watched_at.is_empty() {
    <CatchUpRow listed={listed} is_mine={is_mine}/>
  }
}

// The ways to fill a gap, apart from its shortest talk.
view OtherOffers(shown: ViewpointRecord, is_mine: Bool) {
  live alternative = shown.talks.first_where(it => it.talk.id == shown.linked_alternative?.id)

  if @alternative is some(linked) {
    <div class="featured">
      <small class="lead-in">"Or the shortest with a transcript link"</small>
      <TalkText talk={linked.talk}/>
    </div>
    <CatchUpRow listed={linked} is_mine={is_mine}/>
  }
  if shown.next_replay is some(replay) {
    <div class="featured talk-text next-replay">
      <small class="lead-in">"Or watch at a screening"</small>
      <strong>"{replay.starts.in_words()} · {replay.place}"</strong>
      <small>"{replay.talk.title} · {replay.talk.minutes} min"</small>
    </div>
  }
}

view CatchUpRow(listed: TalkRecord, is_mine: Bool) {
  <div class="row catch-up">
    if is_mine {
      <ReadBox listed={listed} name="I've read {listed.talk.title}"/>
    }
    <TranscriptLink talk={listed.talk} class="transcript"/>
  </div>
}

fn attendance_label(listed: TalkRecord) -> Str {
  match listed.presence {
    some(:present) => "Present"
    some(:absent) => "Absent"
    none if listed.joined_later => "Joined later"
    none => if listed.has_begun { "Not marked" } else { "Still to come" }
  }
}

view TalkRow(listed: TalkRecord, viewpoint: Str, is_mine: Bool) {
  <li>
    <div>
      <small class="lead-in">{viewpoint}</small>
      <TalkText talk={listed.talk}/>
      for index, starts in listed.watched_at key index {
        <small class="watched">"Heard at a screening on {starts.in_words()}"</small>
      }
    </div>
    if listed.has_begun {
      <TranscriptLink talk={listed.talk} class="transcript"/>
      if is_mine and has_read_box(listed) {
        <ReadBox listed={listed} name="I've read the transcript of {listed.talk.title}"/>
      } else if listed.is_read {
        <span class="badge success">"Read"</span>
      }
    }
    <span class="badge presence" class.success={listed.presence == :present}>
      {attendance_label(listed)}
    </span>
  </li>
}

view ReadBox(listed: TalkRecord, name: Str) {
  live id = listed.talk.id

  // The box shows the value that's being saved until the server replies, and goes back if it
  // refuses.
  live is_read = Server.catching_up.set_read.pending_for(@id)?.is_read else listed.is_read

  <label class="read-box">
    <input
      type="checkbox"
      aria-label={name}
      checked={@is_read}
      on.change={Server.catching_up.set_read(@id, checked)}
    />
    "I've read it"
  </label>
}
