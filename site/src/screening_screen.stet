// One screening's register. Like a talk's, it's made for a phone, so a mark is one tap.
import icons { Icon }
import extra/data_table { DataTable }
import ../../src/screening { Replay }
import ../../src/watching { Viewer }
import ./layout { BackLink, Shell }
import ./seating { table_name }

view ScreeningScreen(id: Text) at "/screenings/{id}" in Shell {
  live register = await Server.watching.register(id)
  live columns = [
    data_table.column("name", "Member", cell_class: "wrap"),
    data_table.column("replays", "Watched", cell_class: "wrap", has_data: false),
  ]
  live list =
    data_table.table(@register.viewers, it => it.member_id, @columns, default_sort: "name")

  <title>"Screening: {@register.topic.title}"</title>
  <header>
    <hgroup>
      <BackLink href="/discussions/{@register.topic.id}">{@register.topic.title}</BackLink>
      <h1>"Screening register"</h1>
      <p class="place">"{@register.starts.in_words()} · {@register.place}"</p>
    </hgroup>
  </header>
  if @register.begun.is_empty() {
    <p class="alert">"Each replay can be marked once it begins."</p>
  }
  <DataTable table={@list} label="Members" empty="There are no members yet.">
    view cell(viewer, field) {
      if field == "name" {
        <ViewerName screening_id={id} viewer={viewer} begun={@register.begun}/>
      } else {
        <div class="replay-marks" role="group" aria-label={viewer.name}>
          for replay in @register.replays key replay.talk.id {
            <ReplayMark
              replay={replay}
              viewer={viewer}
              has_begun={@register.begun.has(replay.talk.id)}
            />
          }
        </div>
      }
    }
  </DataTable>
  <p class="muted">
    "To clear a mark, press it again. Only the secretariat sees this register, and it never changes a talk's own."
  </p>
}

view ViewerName(screening_id: Text, viewer: Viewer, begun: List<Text>) {
  <div class="viewer">
    <div class="talk-text">
      <strong>{viewer.name}</strong>
      <small>{table_name(viewer.table_number)}</small>
    </div>
    <button
      aria-label="Mark all begun: {viewer.name}"
      disabled={begun.all(talk_id => viewer.watched.has(talk_id))}
      on.click={await Server.watching.mark_all_begun(viewer.member_id, screening_id)}
    >
      <Icon name={icons.check_check}/>"Mark all begun"
    </button>
  </div>
}

view ReplayMark(replay: Replay, viewer: Viewer, has_begun: Bool) {
  live talk = replay.talk

  // A mark that's being saved is shown until the server replies, and goes back if it's refused.
  live saving = Server.watching.mark.pending
    .map(call => call.args)
    .last_where(
      it => it.member_id == viewer.member_id
        and it.screening_id == replay.screening_id
        and it.talk_id == @talk.id
    )
  live is_watched = @saving?.is_watched else viewer.watched.has(@talk.id)
  live is_missed = viewer.missed.has(@talk.id)
  live flag = if @is_missed { ", needs this" } else { "" }

  <button
    aria-label="{viewer.name} watched {@talk.title}{@flag}"
    aria-pressed={@is_watched}
    disabled={not has_begun and not @is_watched}
    on.click={Server.watching.mark(
      viewer.member_id,
      replay.screening_id,
      @talk.id,
      not @is_watched,
    )}
  >
    if @is_watched { <Icon name={icons.square_check}/> } else { <Icon name={icons.square}/> }
    <span class="what">"{replay.starts.hour_and_minute()} {@talk.title}"</span>
    if @is_missed { " " <span class="badge warning">"Needs this"</span> }
  </button>
}
