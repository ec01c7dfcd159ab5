// Which parts of her game are improving.
import icons { Icon }
import ../analysis
import ../diary
import ../rules/round { Round }
import ../rules/spell { Verdict, least_holes }
import ../rules/trend { Trend, comparable, count_earlier, least_rounds }
import ./plan_list { PlanList }
import ./shift_line { ShiftLine }
import ./trend_chart { TrendChart, shared_limit }
import ./verdict_badge { VerdictBadge }

pub view ProgressScreen() {
  live rounds = comparable(diary.rounds)
  live limit = shared_limit(analysis.trends)

  if analysis.choice != :all {
    <p class="alert">
      "Progress and your plans ignore your choice of rounds to learn from. Each goes by just the rounds that it compares."
    </p>
  }
  if analysis.trends.is_empty() {
    <div class="empty">
      <Icon name={icons.trending_up}/>
      <h1>"Progress takes a few rounds to show"</h1>
      <p>
        "It needs {least_rounds} rounds of {least_holes} holes or more, and you have {@rounds.size}."
      </p>
    </div>
  } else {
    earlier = count_earlier(@rounds.size)
    <header>
      <hgroup>
        <h1>{headline(analysis.trends)}</h1>
        <p>
          "Your last {@rounds.size - earlier} rounds against the {earlier} before them. "
          "Each dot is a round's strokes gained against a game learned from just these {@rounds.size} rounds, scaled to 18 holes, so higher is better."
        </p>
      </hgroup>
      if not diary.plans.is_empty() { <a class="button" href="#plans">"See your plans"</a> }
    </header>
    <div class="trends">
      for trend in analysis.trends {
        <TrendCard trend={trend} rounds={@rounds} limit={@limit}/>
      }
    </div>
    <p class="muted">
      "A change is only called one when it's more than luck would usually explain."
    </p>
  }
  <PlanList/>
}

view TrendCard(trend: Trend, rounds: List<Round>, limit: Int) {
  <article class="card stack">
    <div class="row">
      <h2>{trend.area.label}</h2>
      <VerdictBadge verdict={trend.verdict} too_few="Too few shots"/>
    </div>
    <ShiftLine shift={trend.shift}/>
    <TrendChart trend={trend} rounds={rounds} limit={limit}/>
  </article>
}

fn headline(trends: [Trend]) -> Text {
  var sentences = List<Text>()
  for (verdict, word) in [(Verdict.improving, "Improving"), (Verdict.slipping, "Slipping")] {
    names =
      trends.filter(trend => trend.verdict == verdict).map(trend => trend.area.label.lower_ascii())
    if not names.is_empty() { sentences.push("{word}: {names.join(", ")}.") }
  }

  if sentences.is_empty() { "Nothing has clearly changed yet." } else { sentences.join(" ") }
}
