// Shots that start on the same surface, at about the same distance, count as one situation.
import ./shot { Shot, Surface }

// The longest distance in each band.
const yard_limits: List<Int> = [20, 50, 100, 150, 200, 270, 330, 390, 460, 999]
const foot_limits: List<Int> = [3, 6, 10, 20, 40, 999]

pub const band_count = 10
pub const situation_count = 56

// The bands are numbered outward from the hole.
pub data Situation { surface: Surface, band: Int }
  where 0 <= band < (if surface == :green { 6 } else { band_count })

// They're in the order of `Situation.index`.
pub const all_situations: List<Situation> = list_situations()

fn list_situations() -> List<Situation> {
  Surface.all.flat_map(surface => List.filled_by(limits(surface).size, band => Situation {
    surface,
    band,
  }))
}

fn limits(surface: Surface) -> [Int] {
  if surface == :green { foot_limits } else { yard_limits }
}

pub fn situation_of(shot: Shot) -> Situation {
  Situation {
    surface: shot.surface,
    band: limits(shot.surface).count(limit => limit < shot.distance),
  }
}

// The green is the last surface, so its having fewer bands leaves no gaps.
pub fn Situation.index(self) -> Int { Int(@surface) * band_count + @band }

pub fn Situation.shortest(self) -> Int {
  if @band == 0 { 1 } else { limits(@surface)[@band - 1] + 1 }
}

pub fn Situation.longest(self) -> Int { limits(@surface)[@band] }

// Such as "51–100 yd".
pub fn Situation.distances(self) -> Text {
  end = if @band == limits(@surface).size - 1 { "+" } else { "–{@longest()}" }
  "{@shortest()}{end} {@surface.unit}"
}

pub fn Situation.label(self) -> Text { "{@surface.label}, {@distances()}" }
