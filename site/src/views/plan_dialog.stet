// The forms that start a practice plan, and give it a last day.
import locale
import router
import time { Date }
import widgets/dialog { Dialog }
import ../analysis
import ../diary
import ../rules/area { Area }
import ../rules/plan { Plan }

// `advised` is none when there's no advice yet.
pub view PlanDialog(advised: Area?, on.close) {
  var area = advised
  var start = locale.local_date(Clock.now())
  var problem = ""

  fn save() {
    part = @area else {
      @problem = "Choose a part of the game."
      return
    }

    day = @start else {
      @problem = "Give the day that it starts."
      return
    }

    diary.start_plan(part, analysis.mended, day)
    on.close()
    router.push("?screen=progress#plans")
  }

  <Dialog aria-label="Start a plan" on.close={on.close()}>
    <form on.submit={save()}>
      <h2>"Start a plan"</h2>
      <label>
        "Part of the game"
        <select value={edit @area}>
          if advised is none { <option value="">"Choose one"</option> }
          for part in Area.all { <option value={part.name}>{part.label}</option> }
        </select>
      </label>
      <label>"Start date" <input type="date" value={edit @start}/></label>
      <p class="muted">
        "Your aim is to fix {analysis.mended}% of your misses there. Progress will compare your rounds from that day with those before it."
        if diary.is_sample { " This plan is for the sample season, and won't be saved." }
      </p>
      if not @problem.is_empty() { <p class="danger" role="alert">{@problem}</p> }
      <footer>
        <button type="button" on.click={on.close()}>"Cancel"</button>
        <button class="primary">"Start"</button>
      </footer>
    </form>
  </Dialog>
}

pub view LastDayDialog(plan: Plan, on.close) {
  var last_day = plan.last_day
  var is_refused = false

  fn save(day: Date?) {
    if diary.set_last_day(plan.id, day) { on.close() } else { @is_refused = true }
  }

  <Dialog aria-label="The plan's last day" on.close={on.close()}>
    <form on.submit={save(@last_day)}>
      <h2>"The plan's last day"</h2>
      <label>"Last day" <input type="date" value={edit @last_day}/></label>
      <p class="muted">"Rounds after that day won't count. With none, the plan stays open."</p>
      if @is_refused {
        <p class="danger" role="alert">
          "The last day can't be before the start, which is {locale.date(plan.start)}."
        </p>
      }
      <footer>
        if plan.last_day is not none {
          <button type="button" class="ghost" on.click={save(none)}>"Clear it"</button>
        }
        <button type="button" on.click={on.close()}>"Cancel"</button>
        <button class="primary">"Save"</button>
      </footer>
    </form>
  </Dialog>
}
