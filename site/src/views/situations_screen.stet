// What the page has learned about each situation.
import icons { Icon }
import ../analysis
import ../rules/chain { Lead, guess_weight }
import ../rules/practice
import ../rules/situation { Situation }
import ./chosen_rounds { AllRoundsButton, RoundChooser }
import ./situation_map { SituationMap }

const shots_to_trust = 10

// `from` is the index of the chosen situation.
pub view SituationsScreen(edit from: Int?) {
  live visited = analysis.game.chain.visited()
  live chosen = @visited.first_where(it => it.index() == @from) else first_choice(@visited)

  <RoundChooser/>
  if @chosen is some(situation) {
    leads = analysis.game.chain.leads_from(situation)
    <div class="explorer">
      <hgroup>
        <h1>"One shot leads to another"</h1>
        <p>
          "Each figure is the strokes that you usually need to finish from there. Choose one to see where its shots go."
        </p>
      </hgroup>
      <SituationMap chosen={situation} leads={leads} on.choose={@from = value.index()}/>
      <Details situation={situation} leads={leads} on.choose={@from = value.index()}/>
    </div>
  } else if analysis.is_choice_empty {
    <div class="empty">
      <Icon name={icons.waypoints}/>
      <h1>"There's nothing to learn from"</h1>
      <p>"Your choice of rounds leaves no shots to map."</p>
      <AllRoundsButton/>
    </div>
  } else {
    <div class="empty">
      <Icon name={icons.waypoints}/>
      <h1>"Nothing to map yet"</h1>
      <p>"Log a hole, and its situations appear here."</p>
    </div>
  }
}

// The map opens on the situation that most needs practice, if there is one.
fn first_choice(situations: [Situation]) -> Situation? {
  if practice.opportunities(analysis.game, analysis.mended)[0].focus is some(focus) { return focus }
  situations.max_by(it => analysis.game.chain.shots_from(it))
}

view Details(situation: Situation, leads: List<Lead>, on.choose: Situation) {
  shots = leads.sum(lead => lead.shots)

  <article class="details card stack">
    <h2>{situation.label()}</h2>
    <p class="usual">
      <strong>"{analysis.yardstick.from(situation)}"</strong>
      " strokes to finish, from {shots.with_noun("shot", "shots")}"
    </p>
    if shots < shots_to_trust {
      <p class="muted">
        "That's too few to be sure. The figure also leans on a starting guess, which counts as {guess_weight.to_fixed(0)} shots."
      </p>
    }
    if shots > 0 {
      <div class="headings">
        <span>"Where they ended"</span><span>"How often"</span><span>"Strokes left"</span>
      </div>
      <ul class="leads" tabindex="-1">
        for lead in leads key lead.to {
          <LeadRow lead={lead} shots={shots} on.choose={on.choose(value)}/>
        }
      </ul>
    }
  </article>
}

view LeadRow(lead: Lead, shots: Int, on.choose: Situation) {
  <li>
    <span class="place">
      match lead.to {
        :holed => <strong>"In the hole"</strong>
        :at(next) => <button
          class="link"
          aria-label="Go on to {next.label()}"
          on.click={on.choose(next)}
        >
          {next.label()}
        </button>
      }
      if lead.penalties > 0 {
        <small class="loss">" {lead.penalties.with_noun("penalty", "penalties")}"</small>
      }
    </span>
    <span class="share">
      <span class="bar" style.width="{100 * lead.shots / shots}%"></span>
      <span>"{lead.shots} of {shots}"</span>
    </span>
    <span class="left">"{analysis.yardstick.after(lead.to)}"</span>
  </li>
}
