import widgets/toasts
import widgets/tooltips
import ./state/playback
import ./state/selection
import ./state/settings
import ./views/board { Board }
import ./views/outage_controls { OutageForm }
import ./views/policy_panel { PolicyPanel }
import ./views/records { Records }
import ./views/safeguards { Safeguards }
import ./views/timeline { Timeline }
import ./views/transport { Transport }

view Page() {
  <div class="console">
    <aside>
      <hgroup>
        <h1>"Failed Renewal Recovery"</h1>
        <p>"Win back a simulated month of declined renewals, and lose nobody to an outage."</p>
      </hgroup>
      <OutageForm/>
      <PolicyPanel/>
    </aside>
    <main>
      <Transport/>
      <Board/>
      <Safeguards/>
      <Records/>
    </main>
    if selection.subscriber_id is some(id) {
      <Timeline recovery={settings.june.recoveries[id]} today={playback.today}/>
    }
    <toasts.ToastList/>
    <tooltips.Tooltips/>
  </div>
}
