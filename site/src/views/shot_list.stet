// A hole's shots, in the order that they were played. Any of them can be corrected in place.
import icons { Icon }
import widgets/menus { Menu, MenuItem }
import ../analysis
import ../rules/gains { Strokes }
import ../rules/hole { Change, Hole }
import ../rules/shot { Shot, Surface, max_penalties }
import ./words { signed, tone }

pub view ShotList(hole: Hole, on.change: Change) {
  live gains = analysis.yardstick.gains(hole)

  if not hole.shots.is_empty() {
    <div class="headings" aria-hidden="true">
      <span>"From"</span><span>"To the hole"</span><span>"Penalty"</span><span>"Gained"</span>
    </div>
  }
  <ol class="shots" tabindex="-1">
    for position, shot in hole.shots key position {
      <li>
        <span class="shot-number" data-surface={shot.surface.name}>"{position + 1}"</span>
        <ShotFields
          name="shot {position + 1}"
          shot={shot}
          on.change={on.change(:correct(position, value))}
        />
        <Gain gain={@gains.get(position)}/>
        <Menu class="ghost icon small" aria-label="More for shot {position + 1}">
          view label() { <Icon name={icons.ellipsis_vertical}/> }
          <MenuItem on.click={on.change(:insert(position, Shot { ..shot, penalties: 0 }))}>
            "Insert a shot before it"
          </MenuItem>
          <MenuItem on.click={on.change(:remove(position))}>"Remove this shot"</MenuItem>
        </Menu>
      </li>
    }
  </ol>
}

view ShotFields(name: Str, shot: Shot, on.change: Shot) {
  <select
    aria-label="Surface of {name}"
    value={shot.surface}
    on.change={on.change(Shot { ..shot, surface: value })}
  >
    for surface in Surface.all { <option value={surface.name}>{surface.label}</option> }
  </select>
  <div class="input">
    <input
      aria-label="Distance of {name}"
      inputmode="numeric"
      value={shot.distance}
      on.change={on.change(Shot { ..shot, distance: value })}
    />
    <span>{shot.surface.unit}</span>
  </div>
  <select
    aria-label="Penalties for {name}"
    class.loss={shot.penalties > 0}
    value={shot.penalties}
    on.change={on.change(Shot { ..shot, penalties: value })}
  >
    for count in 0..=max_penalties {
      <option value="{count}">
        if count == 0 { "–" } else { "+{count}" }
      </option>
    }
  </select>
}

view Gain(gain: Strokes?) {
  if gain is some(known) {
    <strong class="gained {tone(known)}">{signed(known)}</strong>
  } else {
    <span class="gained muted" tabindex="0" data-tip="It isn't known where this shot ended.">
      "–"
    </span>
  }
}
