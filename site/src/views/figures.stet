// The headline figures, as of the day that's shown.
import ../simulation/tally { Tally }
import ./format { dollars, percent }

pub view Figures(tally: Tally) {
  recovered_share = percent(tally.count(:recovered), tally.failed_count())

  <dl class="figures">
    <Figure class="stage-paid" title="Paid on time" count={tally.count(:paid)}>
      "of {tally.due_count().with_commas()} due so far"
    </Figure>
    <Figure class="stage-short_of_funds" title="In recovery" count={tally.open_count()}>
      "{dollars(tally.open_amount())} at risk"
    </Figure>
    <Figure class="stage-recovered" title="Recovered" count={tally.count(:recovered)}>
      "{dollars(tally.amount(:recovered))}, {recovered_share} of failures"
    </Figure>
    <Figure class="stage-canceled" title="Canceled" count={tally.count(:canceled)}>
      "{dollars(tally.amount(:canceled))} lost"
    </Figure>
  </dl>
}

view Figure(title: Str, count: Int, children: view(), ...div) {
  <div ...>
    <dt>{title}</dt>
    <dd class="count">{count.with_commas()}</dd>
    <dd class="muted">children()</dd>
  </div>
}
