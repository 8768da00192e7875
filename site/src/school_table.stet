import extra/data_table { column }
import ./calendar { day, in_days }
import ./console
import ./figures { Delivery, school_row }
import ./knowledge { stale_hours }
import ./province { schools }
import ./wording { days_or_dash }

const week = 7 * day

pub view SchoolTable() {
  live rows = schools.map(school => school_row(school, console.known, console.truth, console.now))
  live slowest = @rows.flat_map(row => row.deliveries.map(delivery => delivery.hours)).max() else 0
  live weeks = max(@slowest.ceil_div(week), 2)
  live columns = [
    column("name", "School"),
    column("news_age", "Age of your news"),
    column("awaited", "Awaited"),
    column("readable", "Readable"),
    column("wait", "Average delivery"),
    column(
      "dots",
      "Each delivery, from 0 to {@weeks * 7} days",
      cell_class: "chart",
      has_data: false,
    ),
  ]
  live table = data_table.table(@rows, row => row.name, @columns)

  <p class="hint">
    "Each pair is " <Pair known="what you know" truth="what's true"/>
    ". A hollow dot is a delivery that you haven't heard of yet."
  </p>
  <data_table.Table table={@table} label="Schools">
    view cell(row, field) {
      match field {
        "name" => <b>{row.name}</b>
        "news_age" => <span class="age" class.stale={row.news_age >= stale_hours}>
          {in_days(row.news_age)}
        </span>
        "awaited" => <Pair known="{row.known_awaited}" truth="{row.awaited}"/>
        "readable" => <Pair known="{row.known_readable}" truth="{row.readable}"/>
        "wait" => <Pair known={days_or_dash(row.known_wait)} truth={days_or_dash(row.wait)}/>
        else => <Dots deliveries={row.deliveries} weeks={@weeks}/>
      }
    }
  </data_table.Table>
}

view Pair(known: Str, truth: Str) {
  <span class="pair"><span class="known">{known}</span>" / "<b>{truth}</b></span>
}

view Dots(deliveries: [Delivery], weeks: Int) {
  <span class="dots" role="img" aria-label={deliveries.size.with_noun("delivery", "deliveries")}>
    for mark in 0..=weeks {
      <span class="tick" style.left="{100.0 * F64(mark) / F64(weeks)}%"></span>
    }
    for i, delivery in deliveries key i {
      <i
        class.confirmed={delivery.is_confirmed}
        style.left="{(100.0 * F64(delivery.hours) / F64(weeks * week))}%"
        style.top="{i % 3 * 5}px"
        data-tip="{delivery.title}: {in_days(delivery.hours)}"
      ></i>
    }
  </span>
}
