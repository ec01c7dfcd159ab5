// A hole's shots, in the order that they were played.
import ../analysis
import ../rules/hole { Hole }
import ./words { signed, tone }

pub view ShotList(hole: Hole) {
  live gains = analysis.yardstick.gains(hole)

  <ol class="shots">
    for position, shot in hole.shots key position {
      <li>
        "{shot.surface.label}, {shot.distance} {shot.surface.unit} "
        if @gains.get(position) is some(gain) {
          <strong class="gained {tone(gain)}">{signed(gain)}</strong>
        } else {
          <span class="gained muted">"–"</span>
        }
      </li>
    }
  </ol>
}
