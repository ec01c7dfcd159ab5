// The form that starts a round, or changes its details.
import locale
import text_search
import time { Date }
import unicode
import widgets/combobox { Combobox }
import widgets/dialog { Dialog }
import ../diary
import ../rules/round { Length, Round }

// `round` is none for a new one. `on.save` is given the round's id.
pub view RoundDialog(round: read Round? = none, on.close, on.save: Text) {
  var course: Text = round?.course else ""
  var date: Date? = if round is some(known) { known.date } else { locale.local_date(Clock.now()) }
  var length = if round?.holes.size == 9 { Length.nine } else { Length.eighteen }
  var problem = ""

  fn save() {
    name = unicode.trim(@course)
    if name.is_empty() {
      @problem = "Give the course's name."
      return
    }

    day = @date else {
      @problem = "Give the date that you played."
      return
    }

    if locale.local_date(Clock.now()) is some(today) and day > today {
      @problem = "That date hasn't come yet."
      return
    }

    known = round else return on.save(diary.start_round(name, day, @length))
    if diary.set_details(known.id, name, day, @length) {
      on.save(known.id)
    } else {
      @problem = "There are holes logged after the ninth."
    }
  }

  title = if round is none { "Log a round" } else { "Round details" }

  <Dialog aria-label={title} on.close={on.close()}>
    <form on.submit={save()}>
      <h2>{title}</h2>
      <CourseField course={edit @course}/>
      <label>"Date" <input type="date" value={edit @date}/></label>
      <label>
        "Holes"
        <select value={edit @length}>
          for choice in Length.all { <option value={choice.name}>"{choice.holes}"</option> }
        </select>
      </label>
      if not @problem.is_empty() { <p class="danger" role="alert">{@problem}</p> }
      <footer>
        <button type="button" on.click={on.close()}>"Cancel"</button>
        <button class="primary">
          if round is none { "Start" } else { "Save" }
        </button>
      </footer>
    </form>
  </Dialog>
}

view CourseField(edit course: Text) {
  live known = Set.of(diary.own_rounds.reversed().map(round => round.course))

  <label>
    "Course"
    <Combobox
      text={@course}
      options={@known.keys().filter(name => text_search.contains(name, @course))}
      no_options=""
      autofocus
      on.input={@course = value}
      on.pick={@course = value}
    >
      view row(name) { {name} }
    </Combobox>
  </label>
}
