import ./simulation/tally { Tally }
import ./state/playback
import ./state/settings
import ./views/dot_field { DotField, Legend }
import ./views/figures { Figures }
import ./views/transport { Transport }

view Page() {
  <main>
    <Transport/>
    <Board/>
  </main>
}

view Board() {
  live totals = Tally.of(settings.june.recoveries, playback.today)

  <section class="panel board dark" aria-label="Renewals">
    <Figures tally={@totals}/>
    <DotField month={settings.june} today={playback.today}/>
    <Legend tally={@totals}/>
  </section>
}
