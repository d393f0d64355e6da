// What has become of the failed renewals, by kind of failure and by day.
import extra/data_table { Column, Query, column }
import ../billing/calendar { Day, date }
import ../simulation/failure { Failure }
import ../simulation/reports { Outcomes, day_rows, failure_rows }
import ../state/playback
import ../state/settings
import ./colors { failure_color }
import ./failure_words { treatment }
import ./format { percent }

fn outcome_columns() -> List<Column> {
  [
    column("outcomes.total", "Failed"),
    column("outcomes.recovered", "Recovered"),
    column("outcomes.open", "Open"),
    column("outcomes.canceled", "Canceled"),
    column("share", "Share recovered", has_data: false),
  ]
}

pub view FailureTable(on.pick: Failure) {
  live columns = [column("failure", "Failure", cell_class: "wrap")] + outcome_columns()
  live rows = failure_rows(settings.june, playback.today)
  live table = data_table.table(@rows, row => "{row.failure.name}", @columns)

  <data_table.Table table={@table} label="Failures">
    view cell(row, field) {
      match field {
        "failure" => {
          <div class="failure {failure_color(row.failure)}">
            <button class="link row-link" on.click={on.pick(row.failure)}>
              {row.failure.title}
            </button>
            <small>{treatment(row.failure, settings.chosen_policy)}</small>
          </div>
        }
        "share" => <OutcomeBar outcomes={row.outcomes}/>
        else => "{@table.cell_text(row, field)}"
      }
    }
  </data_table.Table>
}

pub view DayTable(on.pick: Day) {
  var query = Query { page_size: 10 }
  live columns = [column("day", "Due"), column("renewals", "Renewals")] + outcome_columns()
  live rows = day_rows(settings.june, playback.today)
  live table = data_table.table(
    @rows,
    row => "{row.day}",
    @columns,
    @query,
    default_sort: "-day",
    on.query: @query = value,
  )

  <data_table.Table table={@table} label="Days">
    view cell(row, field) {
      match field {
        "day" => <button class="link row-link" on.click={on.pick(row.day)}>{date(row.day)}</button>
        "share" => <OutcomeBar outcomes={row.outcomes}/>
        else => "{@table.cell_text(row, field)}"
      }
    }
  </data_table.Table>
  <data_table.Footer class="pager" table={@table}/>
}

view OutcomeBar(outcomes: Outcomes) {
  <div class="share">
    <span class="bar" aria-hidden="true">
      <i class="stage-recovered" style.flex-grow="{outcomes.recovered}"></i>
      <i style.flex-grow="{outcomes.open}"></i>
      <i class="stage-canceled" style.flex-grow="{outcomes.canceled}"></i>
    </span>
    if outcomes.total == 0 { "–" } else { "{percent(outcomes.recovered, outcomes.total)}" }
  </div>
}
