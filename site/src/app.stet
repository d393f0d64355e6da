import widgets/tooltips
import ./views/board { Board }
import ./views/outage_controls { OutageForm }
import ./views/policy_panel { PolicyPanel }
import ./views/transport { Transport }

view Page() {
  <div class="console">
    <aside>
      <hgroup>
        <h1>"Failed Renewal Recovery"</h1>
        <p>"Win back a simulated month of declined renewals, and lose nobody to an outage."</p>
      </hgroup>
      <OutageForm/>
      <PolicyPanel/>
    </aside>
    <main>
      <Transport/>
      <Board/>
    </main>
    <tooltips.Tooltips/>
  </div>
}
