// The month as it stands on the day that's shown.
import ../simulation/tally { Tally }
import ../state/playback
import ../state/selection
import ../state/settings
import ./dot_field { DotField, Legend }
import ./figures { Figures }
import ./outage_controls { ProcessorStrip }

pub view Board() {
  live totals = Tally.of(settings.june.recoveries, playback.today)

  <section class="panel board dark" aria-label="Renewals">
    <Figures tally={@totals}/>
    <div class="caption">
      <p class="muted">
        "Each dot is a subscriber, over the day of June on which they renew. Pick one to read their timeline."
      </p>
      if settings.june.outages.is_down(playback.today) {
        <p class="processor down">"Processor down, grace paused"</p>
      } else {
        <p class="processor">"Processor up"</p>
      }
    </div>
    <div class="scrolls">
      <DotField month={settings.june} today={playback.today} on.pick={selection.open(value)}/>
      <ProcessorStrip/>
    </div>
    <Legend tally={@totals}/>
  </section>
}
