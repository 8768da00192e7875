import extra/data_table { DataTable, FilterOption, column }
import ./calendar { date, day, in_days }
import ./console
import ./figures { RequestRow, Stage, request_row }
import ./pieces { BookTitle, LessonVerdict, PartPips, RushButton }

const stages: List<FilterOption> =
  Stage.all.map(stage => FilterOption { value: stage.name, label: stage.label })

pub view RequestTable() {
  live requests = Map.of(console.truth.requests, request => (request.id, request))
  live rows = console.truth.requests.map(
    request => request_row(request, console.known, console.truth, console.now)
  )
  live longest = max(@rows.map(row => row.wait).max() else 0, day)
  live columns = [
    column("title", "Book"),
    column("school", "School", filter: true),
    column("asked", "Asked", searchable: false),
    column("lesson", "Lesson", searchable: false),
    column("stage", "Stage", options: stages),
    column("parts", "Parts", has_data: false),
    column("wait", "Wait", searchable: false),
    column("bar", "To town, and back", cell_class: "chart", has_data: false),
    column("rush", "Priority", has_data: false),
  ]
  live table = data_table.table(@rows, row => "{row.id}", @columns, default_sort: "-asked")

  <p class="hint">
    "A solid part has its receipt in town, and a striped one has arrived without your knowing. You can only rush a request that has reached you. A lesson has your verdict once you have the request, and the truth once it has begun."
  </p>
  <DataTable table={@table} label="Requests">
    view cell(row, field) {
      request = @requests.get(row.id) else return
      match field {
        "title" => <BookTitle request={request}/>
        "school" => "{row.school}"
        "asked" => "{date(row.asked)}"
        "lesson" => if row.lesson is some(begins) {
          <span class="lesson">
            <span>{date(begins)}</span>
            <LessonVerdict request={request}/>
            if row.was_in_time is some(is_in_time) {
              <small>
                if is_in_time { "Truth: in time" } else { "Truth: missed" }
              </small>
            }
          </span>
        }
        "stage" => <span class="stage stage-{row.stage.name}">{row.stage.label}</span>
        "parts" => <PartPips request={request} seen={console.truth}/>
        "wait" => <span class="wait">
          {in_days(row.wait)} if row.stage is :unheard | :open { " so far" }
        </span>
        "bar" => <WaitBar row={row} longest={@longest}/>
        else => <RushButton request={request}/>
      }
    }
  </DataTable>
}

view WaitBar(row: RequestRow, longest: Int) {
  <span
    class="bar"
    role="img"
    aria-label="{in_days(row.to_town)} on the way to town, and {in_days(row.wait - row.to_town)} after"
  >
    <i class="inward" style.width="{100.0 * F64(row.to_town) / F64(longest)}%"></i>
    <i class="outward" style.width="{100.0 * F64(row.wait - row.to_town) / F64(longest)}%"></i>
  </span>
}
