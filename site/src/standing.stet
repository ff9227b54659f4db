// The words and the drawing for where someone stands on a topic.
import ../../src/coverage { Hearing, Standing }

pub table standing_label(standing: Standing) -> Str {
  :one_side   => "One side only"
  :no_side    => "No side yet"
  :some_sides => "Missing a side"
  :waiting    => "More to come"
  :caught_up  => "Caught up"
}

// style.css gives each standing's class a color.
pub view StandingBadge(standing: Standing) {
  <span class="badge standing {standing.name}">{standing_label(standing)}</span>
}

pub table hearing_class(hearing: Hearing) -> Literal {
  :heard(_)               => "heard"
  :missed(_)              => "missed"
  :to_come(_) or :no_talk => "to-come"
}

pub fn countdown(days_to_go: Int) -> Text {
  match days_to_go {
    -1 => "yesterday"
    0 => "today"
    1 => "tomorrow"
    else => if days_to_go > 0 { "in {days_to_go} days" } else { "{days_to_go.abs()} days ago" }
  }
}

expect [-2, -1, 0, 1, 5].map(days => countdown(days))
  == ["2 days ago", "yesterday", "today", "tomorrow", "in 5 days"]

// A ring with an arc for each viewpoint, which closes as the member hears them.
pub view Ring(hearings: List<Hearing>) {
  heard = hearings.count(hearing => hearing is :heard(_))

  <div class="ring" role="img" aria-label="{heard} of {hearings.size} viewpoints heard">
    <svg viewBox="0 0 40 40">
      for index, hearing in hearings key index {
        <circle
          class={hearing_class(hearing)}
          cx="20"
          cy="20"
          r="17"
          pathLength={hearings.size}
          stroke-dasharray="0.92 {hearings.size}"
          stroke-dashoffset={-0.04 - F64(index)}
        />
      }
    </svg>
    <span>"{heard}/{hearings.size}"</span>
  </div>
}

// How the members divide among the standings. The legend has all that the bar shows.
pub view StandingBar(standings: List<Standing>) {
  <div class="standing-bar" aria-hidden="true">
    for standing in Standing.all if standings.has(standing) key standing {
      <span class={standing.name} style.flex-grow={standings.count(it => it == standing)}></span>
    }
  </div>
  <Legend standings={standings}/>
}

pub view Legend(standings: List<Standing>) {
  <ul class="legend">
    for standing in Standing.all if standings.has(standing) key standing {
      <li class={standing.name}>
        <strong>{standings.count(it => it == standing)}</strong> " {standing_label(standing)}"
      </li>
    }
  </ul>
}

// Nobody counts as behind on these viewpoints, so without this a discussion would look ready.
pub view Unpresented(names: List<Text>) {
  for name in names {
    <div class="alert danger">"No talk presents “{name}” before the discussion."</div>
  }
}
