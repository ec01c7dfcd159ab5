// One hole's shots, with what each gained, and the way to log more.
import icons { Icon }
import ../analysis
import ../diary { HoleId }
import ../rules/course { known_length }
import ../rules/hole { Hole }
import ../rules/round { Round }
import ../rules/step { is_picked_up_after_penalty }
import ./hole_sketch { HoleSketch }
import ./shot_form { ShotForm }
import ./shot_list { ShotList }
import ./typing { typing }
import ./words { signed, tone }

pub view HolePanel(round: Round, position: Size, typed: typing, on.move: Size) {
  live id = HoleId { round: round.id, position }
  live hole = round.holes[position].play

  <article class="hole card">
    <div class="stack">
      <div class="row">
        <h2>"Hole {position + 1}"</h2>
        <select
          class="par end"
          aria-label="Par"
          value={round.holes[position].par()}
          on.change={diary.choose_par(@id, value)}
        >
          if round.holes[position].par() is none { <option value="">"Par"</option> }
          for par in 3..=6 { <option value="{par}">"Par {par}"</option> }
        </select>
      </div>
      <ShotList hole={@hole} on.change={diary.change_hole(@id, value)}/>
      if @hole.ending == :open {
        <ShotForm
          id={@id}
          hole={@hole}
          known_length={known_length(round, position, diary.rounds)}
          typed={typed}
        />
      } else {
        <Result hole={@hole}/>
        <div class="row">
          if round.next_open(position) is some(next) {
            <button class="primary" autofocus on.click={on.move(next)}>
              "On to hole {next + 1}" <Icon name={icons.arrow_right}/>
            </button>
          } else {
            <a class="button" href="?screen=practice">"See what to practice"</a>
          }
          <button class="ghost end" on.click={diary.change_hole(@id, :reopen)}>
            "Reopen the hole"
          </button>
        </div>
      }
    </div>
    <figure>
      <HoleSketch hole={@hole}/>
      <figcaption>
        "A dashed line lost strokes, and a red number drew a penalty. Left and right are made up."
      </figcaption>
    </figure>
  </article>
}

view Result(hole: Hole) {
  if analysis.yardstick.ledger(hole) is some(ledger) {
    penalties = hole.shots.sum(shot => shot.penalties)
    <dl class="ledger">
      <div><dt>"You usually take"</dt><dd>"{ledger.expected}"</dd></div>
      <div>
        <dt>
          {hole.shots.size.with_noun("shot", "shots")}
          if penalties > 0 { " + {penalties.with_noun("penalty", "penalties")}" }
        </dt>
        <dd>"{ledger.score}"</dd>
      </div>
      <div>
        <dt>"Gained in all"</dt><dd class={tone(ledger.gained)}>{signed(ledger.gained)}</dd>
      </div>
    </dl>
  } else {
    <p class="alert warning">
      "You picked up, so this hole has no score."
      if is_picked_up_after_penalty(hole) {
        " Its last shot drew a penalty, so the page learns it as if you had to play it again."
      } else if hole.shots.size > 1 {
        " The page learns from its shots, apart from the last."
      }
    </p>
  }
}
