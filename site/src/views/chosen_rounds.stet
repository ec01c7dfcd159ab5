// Lets her choose which rounds the page learns from, and says when that leaves some out.
import time
import ../analysis
import ../diary
import ../rules/choice { Choice }

table Span   | label: Str {
  everything | "All my rounds"
  last_5     | "My last 5 rounds"
  last_10    | "My last 10 rounds"
  last_20    | "My last 20 rounds"
  since      | "My rounds since…"
}

table span_of(choice: Choice) -> Span {
  :all      => :everything
  :last(5)  => :last_5
  :last(10) => :last_10
  :last(_)  => :last_20
  :since(_) => :since
}

fn choose(span: Span) {
  analysis.choose(match span {
    :everything => :all
    :last_5 => :last(5)
    :last_10 => :last(10)
    :last_20 => :last(20)
    // Until she gives a date, it's one that leaves nothing out.
    :since => :since(diary.rounds.first()?.date else time.date(Clock.now()))
  })
}

pub view RoundChooser() {
  <div class="chooser row">
    <label>
      "Learn from"
      <select value={span_of(analysis.choice)} on.change={choose(value)}>
        for span in Span.all { <option value={span.name}>{span.label}</option> }
      </select>
    </label>
    if analysis.choice is :since(day) {
      <input
        type="date"
        aria-label="First day to learn from"
        value={day}
        on.change={analysis.choose(:since(value))}
      />
    }
    <p class="chosen muted" role="status">
      if analysis.is_any_left_out { "That's {how_many()}." }
    </p>
  </div>
}

// Tells a scorecard's reader what its gains are measured against, unless that's all her rounds.
pub view GainsNotice() {
  if analysis.is_any_left_out {
    <div class="gains-notice row">
      <p class="chosen muted">
        if analysis.is_choice_empty {
          "Your choice of rounds leaves nothing to learn from, so gains go by the starting guesses."
        } else {
          "Gains go by {how_many()}."
        }
      </p>
      <AllRoundsButton class="link"/>
    </div>
  }
}

// Such as "5 of your 8 rounds".
fn how_many() -> Text {
  "{analysis.chosen.size.with_commas()} of your {diary.rounds.size.with_noun("round", "rounds")}"
}

pub view AllRoundsButton(...button) {
  <button on.click={analysis.choose(:all)} ...>"Learn from all my rounds"</button>
}
