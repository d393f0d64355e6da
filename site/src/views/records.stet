// The tables under the charts. A row of either summary leads to the subscribers that it counts.
import extra/data_table { Query }
import widgets/tabs
import ./notice_table { FinalNotices }
import ./outcome_tables { DayTable, FailureTable }
import ./subscriber_table { SubscriberTable }

table Report  | title: Str {
  failures    | "By failure"
  days        | "Day by day"
  subscribers | "Subscribers"
  notices     | "Final notices"
}

const everyone = Query { page_size: 10 }

pub view Records() {
  var report = Report.failures
  var query = everyone

  fn list_subscribers(field: Str, wanted: Str) {
    @query = everyone.with_filter(field, wanted, true)
    @report = :subscribers
  }

  <section class="panel records" aria-label="Records">
    <tabs.Tabs
      id="reports"
      aria-label="Reports"
      items={Report.all}
      selected={@report}
      on.select={@report = value}
    >
      view label(tab) { {tab.title} }
    </tabs.Tabs>
    <tabs.Panel id="reports" class="report">
      match @report {
        :failures => <FailureTable on.pick={list_subscribers("failure", value.name)}/>
        :days => <DayTable on.pick={list_subscribers("renews_on", "{value}")}/>
        :subscribers => <SubscriberTable query={edit @query}/>
        :notices => <FinalNotices/>
      }
    </tabs.Panel>
  </section>
}
