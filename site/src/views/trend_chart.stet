// One part of the game, round by round, with a line for the average of each half.
import locale
import ../rules/gains { Strokes }
import ../rules/round { Round }
import ../rules/trend { Trend, count_earlier }
import ./words { signed, tenths }

const left = 28.0
const right = 316.0
const middle = 72.0
const half_height = 60.0

// `limit` is the number of strokes at the top of the chart.
pub view TrendChart(trend: Trend, rounds: List<Round>, limit: Int) {
  // Tab stops at one dot in each chart, and the arrow keys go to the others.
  var reached = 0

  fn dot_id(position: Int) -> HtmlName { "dot-{trend.area.name}-{position}" }

  fn move_to(position: Int) {
    @reached = position.floor_mod(rounds.size)
    Window.focus(dot_id(@reached))
  }

  slot = (right - left) / F64(rounds.size)
  divide = left + slot * F64(count_earlier(rounds.size))
  (earlier, recent) = (height(trend.shift.earlier, limit), height(trend.shift.recent, limit))

  <svg
    viewBox="0 0 320 162"
    role="group"
    aria-label="Strokes gained in each round: {trend.dots.map(dot => tenths(dot.spoken)).join(", ")}"
    data-verdict={trend.verdict.name}
  >
    <rect class="recent-half" x={divide} y="4" width={right - divide} height="136" rx="6"/>
    <path class="zero" d="M{left} {middle}H{right}"/>
    <text class="tick" x={left - 6.0} y={middle - half_height + 4.0}>"+{limit}"</text>
    <text class="tick" x={left - 6.0} y={middle + 4.0}>"0"</text>
    <text class="tick" x={left - 6.0} y={middle + half_height + 4.0}>"−{limit}"</text>
    <path class="average earlier" d="M{left + 4.0} {earlier}H{divide - 4.0}"/>
    <path class="average recent" d="M{divide + 4.0} {recent}H{right - 4.0}"/>
    for position, round in rounds key round.id {
      gained = trend.dots[position].shown
      told = "{round.course}, {locale.date(round.date)}: {signed(gained)}"
      <circle
        id={dot_id(position)}
        cx={left + slot * (F64(position) + 0.5)}
        cy={height(gained, limit)}
        r="4"
        role="img"
        aria-label={told}
        data-tip={told}
        tabindex={if position == min(@reached, rounds.size - 1) { 0 } else { -1 }}
        on.keydown.left.prevent={move_to(position - 1)}
        on.keydown.right.prevent={move_to(position + 1)}
      />
    }
    <text x={left} y="157">{locale.date(rounds[0].date)}</text>
    <text class="tick" x={right} y="157">{locale.date(rounds[rounds.size - 1].date)}</text>
  </svg>
}

fn height(gained: Strokes, limit: Int) -> F64 {
  (middle - half_height * F64(gained) / F64(limit)).round()
}

// The charts share one scale, so that a change in one can be compared with a change in another.
pub fn shared_limit(trends: [Trend]) -> Int {
  largest = trends.flat_map(trend => trend.dots).map(dot => dot.shown.abs()).max() else 0.00
  max(1, largest.to_int(:ceiling))
}
