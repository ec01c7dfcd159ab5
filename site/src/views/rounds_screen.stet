// The list of rounds.
import fields
import locale
import time { Date }
import extra/data_table { column }
import ../diary
import ../rules/round { Round }
import ./backup_section { BackupSection }
import ./words { against_par }

data Row {
  id: Text,
  course: Text,
  date: Date,
  score: Int?,
  over_par: Int?,
  penalties: Int,
  holes: Text,
}

Row is fields.Fields

fn row_for(round: Round) -> Row {
  Row {
    id: round.id,
    course: round.course,
    date: round.date,
    score: round.score(),
    over_par: round.score().map(_ => round.over_par()),
    penalties: round.holes.sum(hole => hole.play.shots.sum(shot => shot.penalties)),
    holes: words.progress(round),
  }
}

pub view RoundsScreen() {
  live columns = [
    column("course", "Course"),
    column("date", "Date"),
    column("holes", "Holes", sortable: false),
    column("penalties", "Penalties"),
    column("over_par", "To par"),
    column("score", "Score", cell_class: "card-top"),
  ]
  live table = data_table.table(
    diary.rounds.reversed().map(row_for),
    row => row.id,
    @columns,
    default_sort: "-date",
  )

  <header>
    <hgroup>
      <h1>"Rounds"</h1>
      <p>"A round has a score once every one of its holes is finished."</p>
    </hgroup>
  </header>
  <data_table.Table table={@table} label="Rounds">
    view cell(row, field) {
      match field {
        "course" => <a class="row-link course" href="?screen=rounds&round={row.id}">{row.course}</a>
        "date" => "{locale.date(row.date)}"
        "over_par" => "{row.over_par.map(against_par) else "–"}"
        "score" => <strong>{row.score.map(score => "{score}") else "–"}</strong>
        else => "{@table.cell_text(row, field)}"
      }
    }
  </data_table.Table>
  if @table.page_count > 1 { <data_table.Footer table={@table}/> }
  <BackupSection/>
}
