// The secretariat's first screen, which says how ready the members are for each discussion.
import ../../src/board { Summary }
import ./layout { Shell }
import ./standing { StandingBar, Unpresented, countdown }

view BoardScreen() at "/discussions" in Shell {
  live summaries = await Server.board.summaries()
  live ahead = @summaries.filter(it => it.days_to_go >= 0)
  live discussed = @summaries.filter(it => it.days_to_go < 0).reversed()

  <title>"Discussions"</title>
  <header>
    <hgroup>
      <h1>"Discussions"</h1>
      <p>"Who still needs to catch up before each one."</p>
    </hgroup>
  </header>
  if @summaries.is_empty() {
    <GettingStarted/>
  } else if @ahead.is_empty() {
    <p class="empty">"No discussions are coming up."</p>
  }
  for summary in @ahead key summary.topic.id { <SummaryCard summary={summary}/> }
  if not @discussed.is_empty() {
    <h2>"Already discussed"</h2>
    for summary in @discussed key summary.topic.id { <SummaryCard summary={summary}/> }
  }
}

view GettingStarted() {
  <div class="card stack">
    <h2>"Set up your assembly"</h2>
    <ol class="steps">
      <li>
        <a href="/people">"Invite the members and facilitators"</a> ", and give each a table."
      </li>
      <li>
        <a href="/programme">"List each topic"</a>
        ", with its viewpoints and the talks that present them."
      </li>
      <li>"As facilitators take attendance, this page shows who has heard only one side."</li>
    </ol>
  </div>
}

view SummaryCard(summary: Summary) {
  (topic, standings) = (summary.topic, summary.standings)
  behind = standings.count(standing => standing.is_behind())

  <article class="card stack topic summary-card">
    <header>
      <hgroup>
        <h2><a href="/discussions/{topic.id}">{topic.title}</a></h2>
        <p>"Discussion {countdown(summary.days_to_go)} · {topic.discussion.in_words()}"</p>
      </hgroup>
      <p
        class="figure"
        class.missed={behind > 0}
        class.heard={standings.all(it => it is :caught_up)}
      >
        <strong>{behind}</strong>
        " of {standings.size} to catch up"
      </p>
    </header>
    <StandingBar standings={standings}/>
    <Unpresented names={summary.unpresented}/>
    if summary.has_open_registers {
      <p class="alert warning">
        "Some attendance hasn't been marked, so fewer members may be behind."
      </p>
    }
  </article>
}
