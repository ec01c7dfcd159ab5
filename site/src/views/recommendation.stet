// The answer to "what should I practice?", set against what she blames.
import ../analysis
import ../rules/area { Area }
import ../rules/confidence { Confidence, confidence_in, holes_for_confidence }
import ../rules/practice
import ./chosen_rounds { AllRoundsButton }
import ./plan_dialog { PlanDialog }
import ./words { tenths }

pub view Recommendation() {
  var is_planning = false
  live best = practice.best_practice(analysis.game, analysis.mended)

  <section class="recommendation">
    <Landscape/>
    <div class="answer">
      if @best is some(area) {
        <Advice best={area}/>
      } else if analysis.is_choice_empty {
        <h1>"There's nothing to learn from."</h1>
        <p class="lead">"Your choice of rounds leaves no shots to go by."</p>
        <div><AllRoundsButton/></div>
      } else {
        <h1>"It's too soon to say."</h1>
        <p class="lead">
          "The advice needs good shots and misses from the same situations. "
          if analysis.is_any_left_out {
            "Choose more rounds, or log a few more holes."
          } else {
            "Log a few more holes."
          }
        </p>
      }
      <label class="hunch">
        "What do you blame?"
        <select value={analysis.hunch} on.change={analysis.set_hunch(value)}>
          <option value="">"I'm not sure"</option>
          for area in Area.all { <option value={area.name}>{area.label}</option> }
        </select>
      </label>
      <button class="start-plan" on.click={@is_planning = true}>"Start a plan"</button>
    </div>
  </section>
  if @is_planning {
    <PlanDialog advised={@best} on.close={@is_planning = false}/>
  }
}

view Advice(best: Area) {
  live confidence = confidence_in(analysis.chosen, best, analysis.mended)

  fn saving(area: Area) -> Text {
    tenths(practice.saving(analysis.game, [area], analysis.mended))
  }

  <h1>
    match analysis.hunch {
      some(hunch) if hunch == best => "You're right. "
      some(hunch) => "You blame your {spoken(hunch)}. "
      none => "Start here. "
    }
    <em>"Practice your {spoken(best)}."</em>
  </h1>
  <p class="lead">
    "Fixing {analysis.mended}% of your misses there would save about "
    <strong>"{saving(best)} strokes a round"</strong>
    "."
    if analysis.hunch is some(hunch) and hunch != best {
      " The same gain in your {spoken(hunch)} would save {saving(hunch)}."
    }
  </p>
  <p class="confidence">{explain(@confidence)}</p>
}

table spoken(area: Area) -> Str {
  :driving    => "driving"
  :long_game  => "long game"
  :approach   => "approach shots"
  :short_game => "short game"
  :bunkers    => "bunker play"
  :putting    => "putting"
}

fn explain(confidence: Confidence) -> Text {
  rounds = if analysis.is_any_left_out { "the chosen rounds" } else { "your rounds" }
  match confidence {
    :too_early if analysis.is_any_left_out =>
      "This is only a first impression until {rounds} have {holes_for_confidence} holes."
    :too_early =>
      "This is only a first impression until you've logged {holes_for_confidence} holes."
    :mixed => "It's a close call: split {rounds} in two, and the halves don't both say this."
    :consistent => "It holds up: split {rounds} in two, and each half says the same."
  }
}

view Landscape() {
  <svg
    class="landscape"
    viewBox="0 0 520 320"
    preserveAspectRatio="xMaxYMax meet"
    aria-hidden="true"
  >
    <circle class="sun" cx="410" cy="118" r="62"/>
    <path class="far" d="M0 320C90 250 170 176 280 170S430 196 520 150V320Z"/>
    <path class="near" d="M50 320C140 262 230 212 340 208S470 222 520 214V320Z"/>
    <ellipse class="putting-green" cx="372" cy="258" rx="118" ry="29"/>
    <path class="bunker" d="M196 292c6-14 38-17 54-10s40 5 42 15-30 14-54 13-48-6-42-18Z"/>
    <path class="flight" d="M120 318C170 20 300 -10 352 256"/>
    <ellipse class="cup" cx="404" cy="256" rx="8" ry="2.6"/>
    <path class="pole" d="M404 256V140"/>
    <path class="flag" d="M405 140l46 15-46 16Z"/>
    <circle class="ball" cx="353" cy="259" r="5"/>
  </svg>
}
