// The tables under the charts.
import extra/data_table { Query }
import ./subscriber_table { SubscriberTable }

pub view Records() {
  var query = Query { page_size: 10 }

  <section class="panel records" aria-label="Records">
    <SubscriberTable query={edit @query}/>
  </section>
}
