// Every talk's register, with those that still need marks first.
import ../../src/account
import ../../src/attendance { Progress }
import ./layout { Shell }

view AttendanceScreen() at "/attendance" in Shell {
  live me = await Server.account.me()
  live registers = await Server.attendance.progress()
  live begun = @registers.filter(it => it.has_begun).reversed()
  live is_unseated = @me.role is :facilitator and @me.table_number is none

  <title>"Attendance"</title>
  <header>
    <hgroup>
      <h1>
        if @me.role is :facilitator and @me.table_number is some(number) {
          "Attendance at table {number}"
        } else {
          "Attendance"
        }
      </h1>
      <p>"Choose a talk, and mark who was there. You can correct a mark at any time."</p>
    </hgroup>
  </header>
  if @is_unseated {
    <p class="empty">"You haven't been given a table yet. Ask the secretariat for one."</p>
  } else if @registers.is_empty() {
    <p class="empty">"No talks have been listed yet."</p>
  } else {
    <RegisterList heading="To mark" registers={@begun.filter(it => it.unmarked > 0)}/>
    <RegisterList heading="Coming up" registers={@registers.filter(it => not it.has_begun)}/>
    <RegisterList heading="Done" registers={@begun.filter(it => it.unmarked == 0)}/>
  }
}

view RegisterList(heading: Str, registers: List<Progress>) {
  if registers.is_empty() { return }
  <div class="stack registers">
    <h2>{heading}</h2>
    <ul class="list card">
      for progress in registers key progress.talk.id { <RegisterRow progress={progress}/> }
    </ul>
  </div>
}

view RegisterRow(progress: Progress) {
  talk = progress.talk

  <li>
    <div>
      <a href="/attendance/{talk.id}">{talk.title}</a>
      <small>"{talk.starts.in_words()} · {progress.topic}"</small>
    </div>
    if progress.has_begun {
      if progress.present + progress.absent > 0 {
        <span class="muted">"{progress.present} present, {progress.absent} absent"</span>
      }
      if progress.unmarked > 0 {
        <span class="badge warning">"{progress.unmarked} to mark"</span>
      }
    }
    if progress.flagged > 0 {
      <span class="badge warning">{progress.flagged.with_noun("needs this", "need this")}</span>
    }
  </li>
}
