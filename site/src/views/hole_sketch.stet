// A sketch of a hole from above. The diary has no directions, so left and right are made up.
import ../analysis
import ../rules/hole { Hole }
import ../rules/shot { Shot, Surface }
import ./geometry { Point, curve }
import ./words { tone }

const cup = Point { x: 150.0, y: 100.0 }
const green_radius = 68.0
const tee_distance = 330.0

pub view HoleSketch(hole: Hole) {
  live spots = place_shots(hole.shots)
  live gains = analysis.yardstick.gains(hole)

  <svg class="sketch" viewBox="0 0 300 460" role="img" aria-label="A sketch of the hole's shots">
    <path class="fairway" d="M118 150c-22 40-4 80-10 130s-6 100 42 102 46-50 42-100 16-94-8-132Z"/>
    <circle class="fringe" cx={cup.x} cy={cup.y} r={green_radius + 7.0}/>
    <circle class="putting-green" cx={cup.x} cy={cup.y} r={green_radius}/>
    for position, shot in hole.shots key position {
      <Lie surface={shot.surface} spot={@spots[position]}/>
    }
    <circle class="cup" cx={cup.x} cy={cup.y} r="4"/>
    <path class="pole" d="M{cup.written()}v-44"/>
    <path class="flag" d="M{cup.written()}m1 -44l22 8-22 8Z"/>
    for position, gain in @gains key position {
      // The last shot of an unfinished hole gets no line to the cup, even if it has a gain.
      next = @spots.get(position + 1)
      if next is none and not hole.is_finished() { continue }
      <path class="flight {tone(gain)}" d={curve(@spots[position], next else cup)}/>
    }
    for position, spot in @spots key position {
      <g
        class="ball"
        class.penalized={hole.shots[position].penalties > 0}
        transform="translate({spot.written()})"
      >
        <circle r="9"/>
        <text y="4">"{position + 1}"</text>
      </g>
    }
  </svg>
}

view Lie(surface: Surface, spot: Point) {
  <g data-surface={surface.name} transform="translate({spot.written()})">
    match surface {
      :tee => <rect x="-22" y="-14" width="44" height="28" rx="6"/>
      :sand => <path d="M-24 -4c0-14 16-16 26-12s24 0 23 14-14 18-26 17-23-6-23-19Z"/>
      :trees => {
        <circle cx="-13" cy="-9" r="16"/>
        <circle cx="13" cy="-12" r="14"/>
        <circle cx="4" cy="13" r="17"/>
      }
      :fairway => <circle r="19"/>
      :rough | :green => {}
    }
  </g>
}

// Short shots are drawn far larger than life, or the putts would all be under one dot.
fn place_shots(shots: [Shot]) -> List<Point> {
  longest = shots.filter(shot => shot.surface != :green).map(shot => shot.distance).max() else 1
  var spots = List<Point>()
  for position, shot in shots {
    spots.push(
      if shot.surface == :green {
        place_putt(shot, position)
      } else {
        place_swing(shot, position, longest)
      }
    )
  }

  spots
}

fn place_putt(shot: Shot, position: Int) -> Point {
  share = (F64(min(shot.distance, 50)) / 50.0).sqrt()
  cup.toward(
    side(position) * (0.5 + 0.14 * F64(position % 8)),
    14.0 + share * (green_radius - 24.0),
  )
}

fn place_swing(shot: Shot, position: Int, longest: Int) -> Point {
  nearest = green_radius + 20.0
  away = nearest + (tee_distance - nearest) * F64(shot.distance) / F64(longest)

  // The nudge keeps a shot that's played again from hiding the one before it.
  aside = side(position)
    * (sideways(shot.surface) + if position == 0 { 0.0 } else { 6.0 + 3.0 * F64(position % 5) })
  cup.toward((aside / away).clamp(-0.99, 0.99).asin(), away)
}

fn side(position: Int) -> F64 {
  if position % 2 == 0 { -1.0 } else { 1.0 }
}

table sideways(surface: Surface) -> F64 {
  :tee   => 12.0
  :sand  => 42.0
  :rough => 58.0
  :trees => 90.0
  else   => 0.0
}
