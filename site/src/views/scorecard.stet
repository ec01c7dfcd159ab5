// A button for each hole, marked as golfers mark a card: a ring under par, and a box over it.
import ../rules/round { CardHole, Round }

pub view Scorecard(round: Round, selected: Size, on.select: Size) {
  <div class="scorecard" role="group" aria-label="Scorecard">
    for position, hole in round.holes key position {
      <button
        class="plain"
        aria-label="Hole {position + 1}"
        aria-description={describe(hole)}
        aria-pressed={position == selected}
        on.click={on.select(position)}
      >
        <span class="hole-number">"{position + 1}"</span>
        <span class="mark" data-shape={shape(hole)}>{mark(hole)}</span>
        <small>
          if hole.par() is some(par) { "Par {par}" }
        </small>
      </button>
    }
  </div>
}

fn mark(hole: CardHole) -> Text {
  if hole.play.score() is some(score) { return "{score}" }
  if hole.play.ending == :abandoned { "✕" } else if hole.play.is_started() { "…" } else { "" }
}

fn describe(hole: CardHole) -> Text {
  if hole.play.score() is some(score) { return "Scored {score}" }
  if hole.play.ending == :abandoned { "Picked up" } else { "Still to log" }
}

fn shape(hole: CardHole) -> Str {
  over = hole.over_par() else return "none"
  if over < 0 { "ring" } else if over == 0 { "none" } else if over == 1 { "box" } else { "boxes" }
}
