// The form that starts a round.
import locale
import text_search
import time { Date }
import unicode
import widgets/combobox { Combobox }
import widgets/dialog { Dialog }
import ../diary
import ../rules/round { Length }

pub view NewRoundDialog(on.close, on.start: Text) {
  var course = ""
  var date: Date? = locale.local_date(Clock.now())
  var length = Length.eighteen
  var problem = ""

  fn start() {
    name = unicode.trim(@course)
    if name.is_empty() {
      @problem = "Give the course's name."
      return
    }

    day = @date else {
      @problem = "Give the date that you played."
      return
    }

    if locale.local_date(Clock.now()) is some(today) and day > today {
      @problem = "That date hasn't come yet."
      return
    }

    on.start(diary.start_round(name, day, @length))
  }

  <Dialog aria-label="Log a round" on.close={on.close()}>
    <form on.submit={start()}>
      <h2>"Log a round"</h2>
      <CourseField course={edit @course}/>
      <label>"Date" <input type="date" value={edit @date}/></label>
      <label>
        "Holes"
        <select value={edit @length}>
          for choice in Length.all { <option value={choice.name}>"{choice.holes}"</option> }
        </select>
      </label>
      if not @problem.is_empty() { <p class="danger" role="alert">{@problem}</p> }
      <footer>
        <button type="button" on.click={on.close()}>"Cancel"</button>
        <button class="primary">"Start"</button>
      </footer>
    </form>
  </Dialog>
}

view CourseField(edit course: Text) {
  live known = Set.of(diary.own_rounds.reversed().map(round => round.course))

  <label>
    "Course"
    <Combobox
      text={@course}
      options={@known.keys().filter(name => text_search.contains(name, @course))}
      no_options=""
      autofocus
      on.input={@course = value}
      on.pick={@course = value}
    >
      view row(name) { {name} }
    </Combobox>
  </label>
}
