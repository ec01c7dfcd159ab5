// What each part of the game gained or lost in one round.
import ../analysis
import ../rules/gains { Strokes, total }
import ../rules/round { Round }
import ./words { signed, tone }

// A bar of this many strokes fills its half, unless another is longer.
const least_scale: Strokes = 2.00

pub view RoundGains(round: Round) {
  live by_area = analysis.yardstick.by_area(round)
  live totals = @by_area.map(part => part.gained)
  live scale = max(least_scale, @totals.map(it => it.abs()).max() else least_scale)

  <section>
    <hgroup>
      <h2>"Where this round's strokes went"</h2>
      <p>
        "Against your usual game, it comes to "
        <strong class="round-gain {tone(total(@totals))}">{signed(total(@totals))}</strong>
        ". A plus is strokes saved."
        if round.count_finished() < round.holes.size {
          " On a hole that isn't finished, the last shot counts only if it drew a penalty and you picked up."
        }
      </p>
    </hgroup>
    <ul class="area-gains">
      for part in @by_area {
        gained = part.gained
        <li>
          <span>
            "{part.area.label} "
            <small class="muted">{part.shots.with_noun("shot", "shots")}</small>
          </span>
          <span class="axis">
            <span
              class="bar {tone(gained)}"
              style.width="{50 * gained.abs().units / @scale.units}%"
            ></span>
          </span>
          <strong class={tone(gained)}>{signed(gained)}</strong>
        </li>
      }
    </ul>
  </section>
}
