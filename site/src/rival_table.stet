import extra/data_table { column }
import ./calendar { in_days }
import ./catalog { Subject }
import ./console
import ./rivals { Score }

pub view RivalTable() {
  live yours = console.score()
  live rows = [@yours] + console.rival_scores()
  live columns = [
    column("name", "Policy"),
    column("readable", "Readable"),
    column("second_copies", "Second copies"),
    column("in_time", "In time for lessons"),
    column("overall", "All books"),
    column("beyond_passes", "Over a pass"),
  ] + Subject.all.map(subject => column(subject.name, subject.label))
  live table = data_table.table(@rows, row => row.name, @columns)

  <p class="hint">
    "Five other coordinators took over on 1 December, and face the same storms and requests. They get the drives that you choose, as soon as their files fit. Times are average waits, counting books that are still on their way, with the hours gained or lost against yours."
  </p>
  <data_table.Table table={@table} label="Other policies">
    view cell(row, field) {
      match field {
        "name" => <b>{row.name}</b>
        "readable" => "{row.readable}"
        "second_copies" => "{row.second_copies}"
        "in_time" => "{row.in_time} of {row.lessons_begun}"
        else => <Wait hours={wait_in(row, field)} yours={wait_in(@yours, field)}/>
      }
    }
  </data_table.Table>
}

fn wait_in(row: Score, field: Str) -> Int? {
  subject = Subject.from_name(field)
    else return if field == "overall" { row.overall } else { row.beyond_passes }
  match subject {
    :exams => row.exams
    :health => row.health
    :science => row.science
    :languages => row.languages
    :stories => row.stories
  }
}

view Wait(hours: Int?, yours: Int?) {
  if hours is some(wait) {
    gap = wait - (yours else wait)
    if gap < 0 { <small class="sooner">"−{-gap} h "</small> }
    if gap > 0 { <small class="later">"+{gap} h "</small> }
    "{in_days(wait)}"
  } else {
    "–"
  }
}
