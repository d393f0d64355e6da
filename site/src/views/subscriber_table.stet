// Every subscriber, to search, filter and open.
import extra/data_table { Column, DataTable, FilterOption, Query, column }
import ../billing/calendar { date, days_in_month }
import ../simulation/failure { Failure }
import ../simulation/reports { SubscriberRow, subscriber_rows }
import ../simulation/stage { Stage }
import ../state/playback
import ../state/selection
import ../state/settings
import ./format { dollars }
import ./stage_label { StageLabel }

fn make_columns() -> List<Column> {
  days = List.filled_by(days_in_month, i => FilterOption { value: "{i + 1}", label: date(i + 1) })
  failures = Failure.all.map(it => FilterOption { value: it.name, label: it.title })
  stages = Stage.all.map(it => FilterOption { value: it.name, label: it.title })
  [
    column("name", "Name"),
    column("renews_on", "Due", options: days, searchable: false),
    column("price", "Price", searchable: false),
    column("failure", "Failure", options: failures, searchable: false),
    column("stage", "Status", options: stages, searchable: false),
    column("attempts", "Attempts", searchable: false),
    column("grace_left", "Grace left", searchable: false),
  ]
}

pub view SubscriberTable(edit query: Query) {
  live columns = make_columns()
  live rows = subscriber_rows(settings.june, playback.today)
  live table =
    data_table.table(@rows, row => "{row.id}", @columns, @query, on.query: @query = value)

  <DataTable table={@table} label="Subscribers" cell={Cell}/>
}

view Cell(row: SubscriberRow, field: Text) {
  match field {
    "name" => <button class="link row-link" on.click={selection.open(row.id)}>{row.name}</button>
    "renews_on" => "{date(row.renews_on)}"
    "price" => "{dollars(row.price)}"
    "failure" => "{row.failure?.title else "–"}"
    "stage" => <StageLabel stage={row.stage}/>
    "attempts" => "{row.attempts}"
    else => "{row.grace_left?.with_noun("day", "days") else "–"}"
  }
}
