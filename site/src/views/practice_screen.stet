// What a modest gain in each part of the game would save.
import ../analysis
import ../diary
import ../rules/area { Area, describe_miss }
import ../rules/practice { Opportunity, is_worth_advising }
import ../rules/precise { Precise }
import ./chosen_rounds { RoundChooser }
import ./method { Method }
import ./recommendation { Recommendation }
import ./words { tenths }

pub view PracticeScreen() {
  <RoundChooser/>
  <Recommendation/>
  if analysis.game.holes_played() > 0 {
    <Totals/>
    <Ranking/>
  }
  <Method/>
}

view Ranking() {
  live ranked = practice.opportunities(analysis.game, analysis.mended)

  <section>
    <header>
      <hgroup>
        <h2>"What practice would save"</h2>
        <p>
          "Strokes a round, if some of your misses became shots like your own good ones. A penalty counts as a miss, unless it's on the last shot of a hole that you're still logging."
        </p>
      </hgroup>
      <label class="effort">
        <span>"Fix " <strong>"{analysis.mended}%"</strong> " of my misses"</span>
        <input
          type="range"
          aria-label="Share of misses to fix"
          min="5"
          max="50"
          step="5"
          value={analysis.mended}
          on.input={analysis.set_mended(value)}
        />
      </label>
    </header>
    <ol class="ranking">
      for opportunity in @ranked {
        <Ranked opportunity={opportunity} largest={@ranked[0].saving}/>
      }
    </ol>
  </section>
}

view Totals() {
  live usual = analysis.game.usual_round()
  live improved = @usual - practice.saving(analysis.game, Area.all, analysis.mended)

  <dl class="stats">
    <div><dt>"Your usual 18 holes"</dt><dd>{tenths(@usual)}</dd></div>
    <div><dt>"With {analysis.mended}% fewer misses"</dt><dd>{tenths(@improved)}</dd></div>
    if analysis.is_any_left_out {
      <div>
        <dt>"Rounds chosen"</dt>
        <dd>"{analysis.chosen.size.with_commas()} of {diary.rounds.size.with_commas()}"</dd>
      </div>
    } else {
      <div><dt>"Rounds logged"</dt><dd>{diary.rounds.size.with_commas()}</dd></div>
    }
    <div>
      <dt>"Shots learned from"</dt>
      <dd>{analysis.game.chain.counts.values().sum().with_commas()}</dd>
    </div>
  </dl>
}

view Ranked(opportunity: Opportunity, largest: Precise) {
  area = opportunity.area
  has_advice = is_worth_advising(largest)
  width = if has_advice { 100 * opportunity.saving.units / largest.units } else { 0 }

  <li class.best={has_advice and opportunity.saving == largest}>
    <div class="name">
      <h3>{area.label}</h3>
      if analysis.hunch == area { <span class="badge warning">"Your hunch"</span> }
      <small>{area.covers}</small>
    </div>
    <div class="measure">
      <div class="track"><div class="bar" style.width="{width}%"></div></div>
      <p class="evidence"><Evidence opportunity={opportunity}/></p>
    </div>
    <strong class="saving">{tenths(opportunity.saving)}</strong>
  </li>
}

view Evidence(opportunity: Opportunity) {
  if opportunity.shots == 0 {
    if analysis.is_any_left_out {
      "The chosen rounds have none of these."
    } else {
      "You haven't logged any of these yet."
    }
  } else {
    "You've missed {opportunity.misses} of {opportunity.shots}, or {tenths(opportunity.misses_per_round)} a round."
    if opportunity.focus is some(situation) {
      " Costliest: "
      <a href="?screen=situations&from={situation.index()}">{situation.label()}</a>
      "."
    }
    <small>"A miss is {describe_miss(opportunity.area)}."</small>
  }
}
