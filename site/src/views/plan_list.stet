// Her practice plans, and whether each has worked.
import icons { Icon }
import locale
import ../analysis
import ../diary
import ../rules/plan { Plan, most_before }
import ../rules/report { Report, SideTotals, least_rounds }
import ../rules/spell { least_holes, least_shots }
import ./plan_dialog { LastDayDialog }
import ./shift_line { ShiftLine }
import ./verdict_badge { VerdictBadge }
import ./words { tenths }

pub view PlanList() {
  <section id="plans" tabindex="-1">
    <hgroup>
      <h2>"Your practice plans"</h2>
      <p>
        if diary.plans.is_empty() {
          "You have none yet. Start one from Practice, and see here whether it worked."
        } else {
          "Each compares its rounds with up to {most_before} before it, counting those of {least_holes} holes or more. "
          "Its figure is the change in strokes gained in 18 holes, against a game learned from just those rounds, so it can differ from a chart's."
        }
      </p>
    </hgroup>
    if not diary.plans.is_empty() {
      <ul class="plans">
        for plan in diary.plans key plan.id { <PlanCard plan={plan}/> }
      </ul>
    }
  </section>
}

view PlanCard(plan: Plan) {
  live report = Report(plan, diary.rounds)

  <li class="plan card stack">
    <div>
      <div class="row">
        <h3>{plan.area.label}</h3>
        <VerdictBadge verdict={@report.verdict} too_few="Too soon to say"/>
      </div>
      <p class="dates muted">{dates(plan)}</p>
    </div>
    if @report.shift is some(shift) { <ShiftLine shift={shift}/> }
    <p class="hope">
      if @report.hoped_for is some(saving) {
        "You hoped to save " <strong>{tenths(saving)}</strong>
        " a round, by fixing {plan.mended}% of your misses."
      } else {
        "You aimed to fix {plan.mended}% of your misses."
      }
    </p>
    <dl class="sides">
      <Side name="Before" totals={@report.before}/>
      <Side name="During" totals={@report.during}/>
    </dl>
    if @report.verdict == :too_few {
      <p class="muted">
        "A verdict needs {least_rounds} rounds and {least_shots} of these shots on each side."
      </p>
    }
    <PlanButtons plan={plan}/>
  </li>
}

view PlanButtons(plan: Plan) {
  var is_ending = false

  name = "{plan.area.label}, {dates(plan)}"

  <div class="buttons stack">
    <a class="button" href="?screen=practice" on.click={analysis.choose(:since(plan.start))}>
      "Learn from rounds since {locale.date(plan.start)}"
    </a>
    <div class="row">
      <button class="ghost" aria-description={name} on.click={@is_ending = true}>
        <Icon name={icons.calendar}/>
        if plan.last_day is none { "Give it a last day" } else { "Change its last day" }
      </button>
      <button class="ghost end" aria-description={name} on.click={diary.delete_plan(plan)}>
        <Icon name={icons.trash}/>"Delete"
      </button>
    </div>
  </div>
  if @is_ending {
    <LastDayDialog plan={plan} on.close={@is_ending = false}/>
  }
}

view Side(name: Str, totals: SideTotals) {
  <div>
    <dt>{name}</dt>
    if totals.rounds == 0 {
      <dd>"No rounds"</dd>
    } else {
      <dd>{totals.rounds.with_noun("round", "rounds")}</dd>
      <dd>"Missed {totals.misses.with_commas()} of {totals.shots.with_commas()}"</dd>
    }
  </div>
}

fn dates(plan: Plan) -> Text {
  last = plan.last_day else return "From {locale.date(plan.start)}"
  "{locale.date(plan.start)} to {locale.date(last)}"
}
