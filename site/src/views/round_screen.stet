// One round: its scorecard, and the hole that's open.
import icons { Icon }
import locale
import router
import widgets/menus { Menu, MenuItem }
import widgets/toasts
import ../diary
import ../rules/round { LastPutts, Round }
import ../rules/step { count_played }
import ./chosen_rounds { GainsNotice }
import ./hole_panel { HolePanel }
import ./round_dialog { RoundDialog }
import ./round_gains { RoundGains }
import ./scorecard { Scorecard }
import ./typing { typing }
import ./words { against_par, progress }

pub view RoundScreen(id: Str, edit hole_number: Int) {
  live found = diary.find(id)

  // The number comes from the address, so it could be anything.
  live position = @hole_number.clamp(1, @found?.holes.size else 1) - 1
  live is_open = @found?.holes[@position].play.ending == :open
  live typed = typing(if @is_open { @position } else { none })

  if @found is some(round) {
    <Heading round={round} typed={@typed}/>
    <GainsNotice/>
    <Scorecard round={round} selected={@position} on.select={@hole_number = value + 1}/>
    <HolePanel
      key={@position}
      round={round}
      position={@position}
      typed={@typed}
      on.move={@hole_number = value + 1}
    />
    if count_played(round) > 0 { <RoundGains round={round}/> }
  } else if diary.exists(id) {
    <div class="empty">
      if diary.is_sample {
        <h1>"That round is in your own diary"</h1>
        <p>"Go back to your diary to see it."</p>
      } else {
        <h1>"That round is from the sample season"</h1>
        <a class="button" href="?screen=rounds">"See your rounds"</a>
      }
    </div>
  } else {
    <div class="empty">
      <h1>"That round isn't here"</h1>
      <p>"It may have been deleted, or logged in another browser."</p>
      <a class="button" href="?screen=rounds">"See all rounds"</a>
    </div>
  }
}

view Heading(round: Round, typed: typing) {
  <header>
    <hgroup>
      <h1>{round.course}</h1>
      <p>"{locale.date(round.date, style: :long)} · {progress(round)}"</p>
    </hgroup>
    <div class="row">
      <p class="round-score">
        if round.score() is some(score) {
          <strong>"{score}"</strong> " {against_par(round.over_par())}"
        } else if round.count_finished() > 0 {
          "No score. {round.finished_strokes().with_noun("stroke", "strokes")} on {round.count_finished().with_noun("finished hole", "finished holes")}."
        }
      </p>
      <RoundMenu round={round} typed={typed}/>
    </div>
  </header>
}

view RoundMenu(round: Round, typed: typing) {
  var is_editing = false

  fn give_last_putts() {
    toasts.show(describe(diary.give_last_putts(round.id, typed.hole)), duration: 10s)
  }

  <Menu class="icon" aria-label="More for this round">
    view label() { <Icon name={icons.ellipsis}/> }
    <MenuItem on.click={@is_editing = true}>"Change its details"</MenuItem>
    <MenuItem on.click={give_last_putts()}>"Give the last putts"</MenuItem>
    <MenuItem
      on.click={
        diary.delete_round(round)
        router.replace("?screen=rounds")
      }
    >
      "Delete this round"
    </MenuItem>
  </Menu>
  if @is_editing {
    <RoundDialog round={round} on.close={@is_editing = false} on.save={@is_editing = false}/>
  }
}

fn describe(putts: LastPutts) -> Text {
  numbers = putts.finished.map(position => "{position + 1}")
  var sentences: List<Text> = match numbers {
    [] => []
    [only] => ["Finished hole {only} with a given putt."]
    [.., last] => [
      "Finished holes {numbers[..numbers.size - 1].join(", ")} and {last} with given putts.",
    ]
  }

  if putts.held_open is some(position) {
    sentences.push(
      "Hole {position + 1} is still open, since you haven't entered what you typed there."
    )
  }

  if sentences.is_empty() {
    sentences.push("There were no open holes with a last shot on the green.")
  }

  if putts.is_any_picked_up {
    sentences.push("A hole that you picked up on has to be reopened first.")
  }

  sentences.join(" ")
}
