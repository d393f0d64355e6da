// One subscriber's timeline, in a drawer.
import icons { Icon }
import widgets/dialog
import ../billing/calendar { Day, date, day_of_month }
import ../simulation/recovery { Recovery }
import ../simulation/story { Line }
import ../state/selection
import ./colors { topic_color }
import ./safeguards { Spared }
import ./stage_label { StageLabel }

pub view Timeline(recovery: Recovery, today: Day) {
  live lines = story.tell(recovery)
  live later = @lines.filter(it => it.day > today)

  <dialog.Sheet class="drawer" side={:right} aria-label="Timeline" on.close={selection.close()}>
    <div class="timeline">
      <Heading recovery={recovery}/>
      <Standing recovery={recovery} today={today}/>
      if recovery.settled_on() > recovery.subscriber.renews_on {
        <DayStrip recovery={recovery} today={today}/>
      }
      <Lines class="past" lines={@lines.filter(it => it.day <= today)}/>
      if not @later.is_empty() {
        <h3 class="muted">"Still to come in this simulation"</h3>
        <Lines class="later" lines={@later}/>
      }
      <Spared subscriber_id={recovery.subscriber.id}/>
    </div>
  </dialog.Sheet>
}

view Heading(recovery: Recovery) {
  who = recovery.subscriber

  <header>
    <hgroup>
      <h2>{who.name}</h2>
      <p>"{who.plan.title} plan, ${who.plan.price} due on {date(who.renews_on)}"</p>
    </hgroup>
    <button class="ghost icon" aria-label="Close" on.click={selection.close()}>
      <Icon name={icons.x}/>
    </button>
  </header>
}

view Standing(recovery: Recovery, today: Day) {
  stage = recovery.stage_on(today)
  grace = recovery.grace_days_on(today)

  <dl class="standing">
    <div><dt>"On {date(today)}"</dt><dd><StageLabel stage={stage}/></dd></div>
    <div><dt>"Attempts"</dt><dd>"{recovery.attempts_by(today)}"</dd></div>
    <div><dt>"Grace left"</dt><dd>"{recovery.grace_left_on(today) else grace} of {grace}"</dd></div>
  </dl>
}

// A tile for each day from the renewal until its ending is known, which says how the day was
// counted.
view DayStrip(recovery: Recovery, today: Day) {
  <ol class="days" aria-label="How each day was counted">
    for day in recovery.subscriber.renews_on..=recovery.settled_on() {
      is_down = recovery.renewal.outages.is_down(day)
      <li
        class="stage-{recovery.stage_on(day).name}"
        class.down={is_down}
        class.ahead={day > today}
      >
        <b>"{day_of_month(day)} "</b>
        if is_down { <small>"outage"</small> }
        if recovery.renewal.grace_spent.has(day) { <small>"grace"</small> }
        if recovery.notice?.sent_on == day { <small class="noticed">"notice"</small> }
      </li>
    }
  </ol>
}

view Lines(lines: [Line], ...ol) {
  <ol class="lines" ...>
    for i, line in lines key i {
      <li class={topic_color(line.topic)}>
        <span class="when">
          if i == 0 or lines[i - 1].day != line.day { {date(line.day)} }
        </span>
        <div>
          <strong>{line.title}</strong>
          if not line.detail.is_empty() { <p>{line.detail}</p> }
        </div>
      </li>
    }
  </ol>
}
