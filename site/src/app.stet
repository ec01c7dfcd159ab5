// The page's frame. The screen is named in the query string, so that any host of plain files can
// serve every address.
import icons { Icon }
import notices
import router
import widgets/toasts { ToastList }
import widgets/tooltips { Tooltips }
import ./diary
import ./views/backup_section
import ./views/practice_screen { PracticeScreen }
import ./views/progress_screen { ProgressScreen }
import ./views/round_dialog { RoundDialog }
import ./views/round_screen { RoundScreen }
import ./views/rounds_screen { RoundsScreen }
import ./views/situations_screen { SituationsScreen }

table Screen | label: Str {
  practice   | "Practice"
  progress   | "Progress"
  situations | "Situations"
  rounds     | "Rounds"
}

view Page(screen: Screen = :practice, edit hole: Int = 1, edit from: Int? = none) at "/" {
  var is_starting_round = false

  <title>"{screen.label} · Where My Golf Strokes Go"</title>
  <div class="shell">
    <header>
      <a class="brand" href="?screen=practice">
        <Icon name={icons.land_plot}/>"Where My Golf Strokes Go"
      </a>
      <Navigation current={screen}/>
      <div class="row">
        <button
          class="primary"
          disabled={diary.is_unavailable}
          on.click={@is_starting_round = true}
        >
          <Icon name={icons.plus}/>"Log a round"
        </button>
      </div>
    </header>
    <main class="flow" aria-busy={diary.is_loading}>
      if diary.is_unavailable { <UnavailableNotice/> }
      if diary.can_be_shown {
        if diary.unreadable_count > 0 {
          <p class="alert warning">
            "{diary.unreadable_count.with_noun("saved round", "saved rounds")} couldn't be read, and so won't be counted."
          </p>
        }
        if diary.unreadable_plan_count > 0 {
          <p class="alert warning">
            "{diary.unreadable_plan_count.with_noun("saved plan", "saved plans")} couldn't be read, and so won't be shown."
          </p>
        }
        if diary.is_sample { <SampleNotice/> }
        match screen {
          :practice => <PracticeScreen/>
          :progress => <ProgressScreen/>
          :situations => <SituationsScreen from={edit @from}/>
          // A parameter would take an empty id for none, and a restored round can have any id.
          :rounds => if router.query("round") is some(id) {
            <RoundScreen key={id} id={id} hole_number={edit @hole}/>
          } else {
            <RoundsScreen/>
          }
        }
      }
    </main>
  </div>
  <ToastList class.above-notice={not notices.all.is_empty()}/>
  <Tooltips/>
  if @is_starting_round {
    <RoundDialog
      on.close={@is_starting_round = false}
      on.save={
        @is_starting_round = false
        router.push("?screen=rounds&round={value}")
      }
    />
  }
}

view Navigation(current: Screen) {
  <nav>
    for screen in Screen.all {
      <a href="?screen={screen.name}" aria-current={if screen == current { "page" }}>
        match screen {
          :practice => <Icon name={icons.target}/>
          :progress => <Icon name={icons.trending_up}/>
          :situations => <Icon name={icons.waypoints}/>
          :rounds => <Icon name={icons.notebook_pen}/>
        }
        {screen.label}
      </a>
    }
  </nav>
}

view UnavailableNotice() {
  <div class="alert warning stack" role="alert">
    <p>
      <strong>"Your diary couldn't be read."</strong>
      " This browser refused to open it, so nothing can be logged or restored for now."
    </p>
    <div class="row">
      <button on.click={Nav.reload()}>"Try again"</button>
      // These may include changes that the browser wouldn't save either.
      if diary.has_own_data {
        <button on.click={backup_section.download()}>"Download what this tab has"</button>
      }
      if not diary.is_sample {
        <button on.click={diary.show_sample(true)}>"Look at the sample season"</button>
      }
    </div>
  </div>
}

view SampleNotice() {
  <aside class="sample-notice">
    <p>
      <strong>"This is a sample season."</strong>
      " Changes to it aren't saved."
      if diary.is_empty {
        " Log where each of your own shots started, and the page learns your game instead."
      }
    </p>
    if not diary.is_empty {
      <button class="small" on.click={diary.show_sample(false)}>"Back to my diary"</button>
    }
  </aside>
}
