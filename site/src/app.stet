import ./simulation/tally { Tally }
import ./state/settings
import ./views/dot_field { DotField, Legend }
import ./views/figures { Figures }

const today = 18

view Page() {
  <main>
    <Board/>
  </main>
}

view Board() {
  live totals = Tally.of(settings.june.recoveries, today)

  <section class="panel board dark" aria-label="Renewals">
    <Figures tally={@totals}/>
    <DotField month={settings.june} today={today}/>
    <Legend tally={@totals}/>
  </section>
}
