// Logs the next shot of an open hole, or ends it.
import icons { Icon }
import ../diary { HoleId }
import ../rules/hole { Hole }
import ../rules/shorthand { Closing, Mistake, letter, likely_surface }
import ../rules/shot { Distance, Surface, max_distance }
import ./typing { typing }

pub view ShotForm(id: HoleId, hole: Hole, known_length: Distance?, typed: typing) {
  var chosen: Surface? = none
  var problem = ""
  live surface = @chosen else likely_surface(hole)
  live offered = if hole.shots.is_empty() and @surface == :tee { known_length } else { none }
  live has_no_shot = hole.shots.is_empty() and typed.line.is_blank()

  fn log(words: Text, button: Closing) {
    // A new shot or a message pushes the controls down. This acts once that has been drawn.
    Window.scroll_into_view("shot-form")
    diary.log_line(id, words, @surface, button) catch mistake {
      @problem = explain(mistake)
      return
    }

    typed.set("")
    (@chosen, @problem) = (none, "")
  }

  fn add() {
    log(
      if typed.line.is_blank() and @offered is some(yards) { "{yards}" } else { typed.line },
      :open,
    )
  }

  // A distance that she has typed, but not added, is logged first.
  fn end(button: Closing) { log(typed.line, button) }

  <form id="shot-form" class="shot-form" on.submit={add()}>
    <h3>"Where did shot {hole.shots.size + 1} start?"</h3>
    <SurfaceButtons
      selected={@surface}
      on.choose={
        @chosen = value
        Window.focus("distance")
      }
    />
    <div class="entry">
      <div class="input">
        <input
          id="distance"
          aria-label="Distance to the hole"
          placeholder={
            if @offered is some(yards) { "{yards}, as last time" } else { "Distance to the hole" }
          }
          inputmode="numeric"
          autocomplete="off"
          autofocus
          value={typed.line}
          on.input={
            typed.set(value)
            @problem = ""
          }
        />
        <span>{@surface.unit}</span>
      </div>
      <button class="primary" on.click={Window.focus("distance")}>"Add shot"</button>
    </div>
    if not @problem.is_empty() { <p class="danger" role="alert">{@problem}</p> }
    <div class="row">
      <button type="button" disabled={@has_no_shot} on.click={end(:holed)}>
        <Icon name={icons.flag}/>"It went in"
      </button>
      <button type="button" disabled={@has_no_shot} on.click={end(:given)}>
        "Next putt given"
      </button>
      <button type="button" class="ghost" on.click={end(:abandoned)}>"I picked up"</button>
    </div>
    <p class="muted wide-only">
      "Or type a whole hole, such as " <code>"380t 140r+1 12g 2g in"</code>
      ". The letter is the surface, "
      <code>"+1"</code>
      " is a penalty, "
      <code>"given"</code>
      " ends the hole with one more putt, and "
      <code>"x"</code>
      " picks up."
    </p>
  </form>
}

view SurfaceButtons(selected: Surface, on.choose: Surface) {
  <div class="surfaces" role="group" aria-label="Surface">
    for surface in Surface.all {
      <button
        type="button"
        aria-label={surface.label}
        aria-pressed={surface == selected}
        on.click={on.choose(surface)}
      >
        <span class="swatch" data-surface={surface.name}></span>
        {surface.label}
        <kbd class="wide-only">{letter(surface)}</kbd>
      </button>
    }
  </div>
}

fn explain(mistake: Mistake) -> Text {
  match mistake {
    :empty => "Type how far it was to the hole."
    :bad_word(word) =>
      "“{word}” isn't a shot. Type a whole number, such as 140, or 140r for the rough."
    :bad_distance => "A distance has to be from 1 to {max_distance}."
    :comma_in_number =>
      "A comma can't go between digits. Use whole numbers, with spaces between shots."
    :out_of_order =>
      "“in” or “given” has to follow a shot, and nothing can follow “in”, “given” or “x”."
  }
}
