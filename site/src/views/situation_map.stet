// Every situation that she has been in, laid out as one golf hole, with lines from the chosen one
// to where its shots have ended.
import ../analysis
import ../rules/chain { Lead }
import ../rules/shot { Surface }
import ../rules/situation { Situation, band_count }
import ../rules/step { Outcome }
import ./geometry { Point, curve }

const width = 440.0
const height = 740.0
const cup = Point { x: 244.0, y: 112.0 }
const lanes: List<Surface> = [:trees, :rough, :fairway, :sand, :tee]

pub view SituationMap(chosen: Situation, leads: List<Lead>, on.choose: Situation) {
  shots = leads.sum(lead => lead.shots)

  <div class="map" role="group" aria-label="Situations">
    <svg viewBox="0 0 {width} {height}" aria-hidden="true">
      <Course/>
      for lead in leads key lead.to {
        <path
          class="route"
          d={curve(spot(chosen), end_of(lead.to))}
          stroke-width={(1.0 + 22.0 * F64(lead.shots) / F64(shots)).to_fixed(1)}
        />
      }
      for position, surface in lanes key position {
        <text class="lane" data-surface={surface.name} x={lane_x(position)} y="248">
          {surface.label}
        </text>
      }
      <circle class="cup" cx={cup.x} cy={cup.y} r="6"/>
      <path class="pole" d="M{cup.written()}v-36"/>
      <path class="flag" d="M{cup.written()}m1 -36l20 7-20 7Z"/>
    </svg>
    for situation in analysis.game.chain.visited() key situation {
      <button
        class="plain"
        class.reached={leads.any(lead => lead.to == :at(situation))}
        style.left="{100.0 * spot(situation).x / width}%"
        style.top="{100.0 * spot(situation).y / height}%"
        aria-label={situation.label()}
        aria-description="{analysis.yardstick.from(situation)} strokes"
        aria-pressed={situation == chosen}
        on.click={on.choose(situation)}
      >
        if situation.surface == :green { <small>{situation.distances()}</small> }
        "{analysis.yardstick.from(situation)}"
      </button>
    }
  </div>
}

view Course() {
  for position, surface in lanes key position {
    <rect
      data-surface={surface.name}
      x={lane_x(position) - 33.0}
      y="226"
      width="66"
      height="502"
      rx="26"
    />
  }
  <ellipse class="fringe" cx={cup.x} cy={cup.y} rx="166" ry="102"/>
  <ellipse data-surface="green" cx={cup.x} cy={cup.y} rx="158" ry="95"/>
  for band in 0..band_count {
    <text class="band" x="68" y={band_y(band) + 4.0}>
      {Situation { surface: :fairway, band }.distances()}
    </text>
  }
}

fn lane_x(position: Int) -> F64 { 108.0 + 72.0 * F64(position) }

fn band_y(band: Int) -> F64 { 278.0 + 47.0 * F64(band) }

// The putts spiral out from the cup, so that the lines between them don't lie on one another.
const putt_spots: List<Point> = [
  Point { x: 302.0, y: 92.0 },
  Point { x: 250.0, y: 46.0 },
  Point { x: 166.0, y: 68.0 },
  Point { x: 140.0, y: 130.0 },
  Point { x: 222.0, y: 176.0 },
  Point { x: 336.0, y: 152.0 },
]

fn spot(situation: Situation) -> Point {
  lane = lanes.find(situation.surface) else return putt_spots[situation.band]
  Point { x: lane_x(lane), y: band_y(situation.band) }
}

fn end_of(outcome: Outcome) -> Point {
  match outcome {
    :holed => cup
    :at(situation) => spot(situation)
  }
}
