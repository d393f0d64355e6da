// Everyone who's been sent a final notice, and what has become of them.
import extra/data_table { Query, column }
import ../billing/calendar { date }
import ../simulation/reports { NoticeRow, Outcomes, notice_outcomes, notice_rows }
import ../state/playback
import ../state/selection
import ../state/settings
import ./format { dollars }
import ./stage_label { StageLabel }

pub view FinalNotices() {
  if settings.chosen_policy.notice_days == 0 {
    <p class="empty">
      "Final notices are off. To turn them on, move the Final notice slider, under Last call in "
      "the policy."
    </p>
  } else {
    <NoticeTable/>
  }
}

view NoticeTable() {
  var query = Query { page_size: 10 }
  live columns = [
    column("name", "Name"),
    column("price", "Price"),
    column("sent_on", "Day sent"),
    column("named_day", "Day named"),
    column("stage", "Status"),
  ]

  live rows = notice_rows(settings.june, playback.today)
  live table = data_table.table(
    @rows,
    row => "{row.id}",
    @columns,
    @query,
    default_sort: "-sent_on",
    on.query: @query = value,
  )

  <Counts outcomes={notice_outcomes(@rows)}/>
  <data_table.Table
    table={@table}
    label="Final notices"
    empty="No final notice has been sent by {date(playback.today)}."
    cell={Cell}
  />
  <data_table.Footer class="pager" table={@table}/>
}

view Counts(outcomes: Outcomes) {
  <dl class="notice-counts">
    <div><dt>"Sent"</dt><dd>{outcomes.total.with_commas()}</dd></div>
    <div><dt>"Recovered"</dt><dd>{outcomes.recovered.with_commas()}</dd></div>
    <div><dt>"Open"</dt><dd>{outcomes.open.with_commas()}</dd></div>
    <div><dt>"Canceled"</dt><dd>{outcomes.canceled.with_commas()}</dd></div>
  </dl>
}

view Cell(row: NoticeRow, field: Text) {
  match field {
    "name" => <button class="link row-link" on.click={selection.open(row.id)}>{row.name}</button>
    "price" => "{dollars(row.price)}"
    "sent_on" => "{date(row.sent_on)}"
    "named_day" => "{date(row.named_day)}"
    else => <StageLabel stage={row.stage}/>
  }
}
