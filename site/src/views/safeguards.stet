// What the audit finds, beside what it would have found without the console's rules.
import ../billing/calendar { date }
import ../simulation/harms { Harm }
import ../simulation/careless { retry_gap }
import ../simulation/audit { Biller }
import ../state/playback
import ../state/selection
import ../state/settings

pub view Safeguards() {
  <section class="panel">
    <hgroup>
      <h2>"Safeguards"</h2>
      <p>
        "Subscribers harmed as of {date(playback.today)}, here and under a careless biller that "
        "retries any failure after {retry_gap} days and ignores outages."
      </p>
    </hgroup>
    <ul class="harms">
      for harm in Harm.all { <HarmCard harm={harm}/> }
    </ul>
  </section>
}

view HarmCard(harm: Harm) {
  live elsewhere = settings.audit.found_by(:careless, harm, playback.today)

  <li class="harm-{harm.name}">
    <h3>{harm.title}</h3>
    <dl>
      // The console's count is 0 in every test, so it's drawn by the same code as the other.
      for biller in Biller.all {
        count = settings.audit.found_by(biller, harm, playback.today).size
        <div>
          <dt>{biller.title}</dt>
          <dd
            class.safe={count == 0 and biller == :console}
            class.idle={count == 0 and biller == :careless}
          >
            {count.with_commas()}
          </dd>
        </div>
      }
    </dl>
    if @elsewhere.min_by(it => it.day) is some(example) {
      <button class="link" on.click={selection.open(example.subscriber_id)}>
        "Follow {settings.subscribers[example.subscriber_id].name}"
      </button>
    } else if harm.needs_outage and settings.chosen_outages.is_empty() {
      <p class="muted">"Inject an outage to see."</p>
    } else {
      <p class="muted">"None so far."</p>
    }
  </li>
}

// What one subscriber is spared, for the foot of their timeline.
pub view Spared(subscriber_id: Size) {
  findings = settings.audit.careless.filter(it => it.subscriber_id == subscriber_id)

  if findings.is_empty() { return }

  <div class="spared">
    <h3>"What a careless biller would have done"</h3>
    <ul>
      for finding in findings.sorted_by(it => it.day) key finding.harm {
        <li>"{date(finding.day)}: {finding.harm.title}"</li>
      }
    </ul>
  </div>
}
