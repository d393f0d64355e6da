# Failed Renewal Recovery

This page is a billing console for a team that has to decide what to do when a subscription's renewal fails. It follows 3,206 made-up subscribers through a simulated June, and shows what a policy of retries, reminders and grace would earn. It also shows that an outage of the payment processor needn't cancel people who did nothing wrong.

## Running it

The page runs in the browser with no server. It's written in Stet, whose pages are experimental.

    stet run --watch    # serves http://127.0.0.1:8080, and needs Node 22.15 or later
    stet prove
    stet test           # a few tests need Chromium

Try this on a first visit, when the Policy panel shows a net revenue of $79,842, with 313 canceled.

1. **Tune the policy.** Move Final notice to 3 days. The month reruns, and now earns $81,857, with 244 canceled.
2. **Inject an outage.** Press "Inject outage", which takes June 11–17 down, and let the month play to July 10. It earns $81,197, with 208 canceled. Under Safeguards, "Canceled by outage" is 0 here, and 335 for a careless biller.
3. **Read a timeline.** Open Subscribers, search for Lucia Kim, and press her name. Her notice of June 9 names June 12, but the outage pauses her grace with 2 days left, so she's canceled on June 19.

To show another day, press its bar in the top chart, or drag along it. Each dot is a subscriber, above their due day. Pick a dot for its timeline, or press a day under the dots to take it down or restore it.

## The rules

Each rule with a **bold name** is proved, and [What's proved](#whats-proved) says where.

### The month

Time moves in whole days. June 1 is a Tuesday, and there are no holidays. Everyone renews once, in June, and the last renewals are followed into July. All rates are invented, and failures are commoner than in a real business. A new card always works.

**Always settled.** Every renewal ends up paid or canceled by the last day that the page shows.

### Charges

- **One payment.** Nobody is charged twice for the period.
- **No blind retry.** No charge is sent while the outcome of an earlier one is unknown.
- A charge that times out is looked up, and is resent only if it never arrived.
- **No dead card.** A card that was declined as expired or closed isn't tried again.
- The bank may reissue an expired card, and a subscriber who reads their reminders may add a new one.
- **No needless wait.** Once any earlier outcome is known, only an outage holds back a first charge, a resend or a charge on a new card, even at a weekend.

### Retries

A retry is another charge on a card that was short of funds or on a bank hold. The policy sets a gap between retries for each of the two, and can have short funds wait for the expected payday first. A gap counts from the day on which the last decline was heard, and includes weekends but not outages.

- **Retry limit.** Nobody gets more retries than the policy allows, and neither a charge that never arrived nor one on a new card uses one up.
- A retry that the bank declined is spent, even if it was saved and an outage began that day, so it isn't sent again when the outage ends.
- **Weekdays only.** With Retry on weekdays only, no retry goes on a Saturday or a Sunday unless just one day of grace is left.
- With that on, a weekend's retry waits for Monday, even if it's for payday or an outage held it, and waiting doesn't use it up. Nothing but a retry waits for a weekend.

A retry goes on the last day of grace, weekend or not, if its payday, its gap or Monday would come too late. With Save the last retry, the policy's last retry waits for that day too, even past a payday. That adds no retry, and the day has only one try, so an earlier retry that's brought forward leaves the saved one unused.

- **No wasted retry.** Nobody who's short of funds or on hold is canceled with a retry left, unless their card was tried that day.
- **Saved retry.** With Save the last retry on and Retries above 0, none of them is canceled unless their card was tried with just one day of grace left.

### Grace and cancellation

Grace starts on the day after the first decline is heard, and the subscription is canceled when it runs out.

- **Grace owed.** Everyone's grace is the grace period, with one exception. If someone is declined for short funds, and the days from their due day to their expected payday exceed the grace period by no more than Stretch to payday, they get that many days.
- A stretch applies from the day on which the decline is heard, whether or not the policy waits for payday. The notice, the last retry and "Grace left" all go by it, and the calendar runs longer by the setting.
- **Paused grace.** No day of an outage counts against grace, and nor does a day that ends with an outcome unknown.
- **Full grace.** Nobody is canceled until they've been declined, and have then had every day of their grace.
- **No wrongful cancellation.** Nobody is canceled whose money was taken, whose charge has an unknown outcome, who has a new card on file, or whose card never had anything wrong with it.

### Reminders and the final notice

Both go only to someone who's still declined after the day's charge. Reminders go at the gap that the policy sets, which leaves out outages. The first goes at once, except for a bank hold, where it waits for one gap.

A final notice goes when just the chosen number of days of grace remain after that day. If the whole grace is no longer than that, it goes on the day on which the first decline is heard, even for a hold. It names the day of cancellation, supposing no outage to come, and there's no second notice if an outage puts that day off. It doesn't count against Reminders, and goes even if that's 0. Subscribers treat it as one more reminder, but always read it, however soon it follows another.

- **Reminder limit.** Nobody gets more reminders than the policy allows.
- **Fair warning.** With Final notice on, nobody is canceled without exactly one notice, or before the day that it named. After it they get that many days of grace, or all of their grace if that's shorter.
- **Last letter.** A notice goes only if that setting is on, and only to someone who's been declined, hasn't paid and has no outcome unknown. No reminder goes on its day or after.

### Outages

Outages fall in June, and come without warning. The first day's charges time out, though some have taken the money, and they're looked up once the outage ends.

- **Quiet outage.** No charge is sent from an outage's second day until it ends, and no reminder or notice on any of its days.
- An outage gives people longer to reach payday. So it can lower the number canceled, and even raise the net revenue, while it raises the costs.

### Payments and costs

A payment dates from the day on which its charge was sent. Until the console hears of it, the renewal is "Outcome unknown", and counts as an open failure.

- **True status.** Nobody is "Paid on time" or "Recovered" before their payment is known. They're then "Paid on time" if it was taken on their due day, and otherwise "Recovered", even after a resend or an outage.
- Someone who's "Paid on time" is no longer a failure anywhere. Every other failure is under the decline that's been heard. Until there is one, it's under Outage if its due day was down, and under Timeout if not.
- A charge costs $0.30, and a reminder or a notice $0.20. Each day past due costs 2% of the plan, up to the day of payment or cancellation.

### What the page shows

- Green bars mark the settings that would earn more, and "Try" takes the best. A switch shows what flipping it would gain, if anything. This advice is about this one month, and varies one control at a time.
- Whenever a final notice leaves fewer reminders going out in the settled month than there would be with it off, under the same outages, a note under its slider gives both counts and says why.
- The Outage panel's slider only chooses what the button would inject. The panel lists the outages that are on, or says that none is.
- While any is on, the panel compares the settled month with the same policy and no outage, whatever day is shown. It gives the changes in net revenue, costs and the number canceled, working in cents and then rounding. If fewer are canceled, it says that people had longer to pay.
- Safeguards counts who has been harmed, beside a careless biller that keeps none of the rules. That biller ignores Retry on weekdays only and the three settings under Last call.
- The tables follow each kind of failure, each day's renewals, each subscriber and each final notice. The notices are those sent by the day shown, newest first, and then in the order of Subscribers.
- **True journal.** The record that a timeline is written from has each charge, answer, reminder, notice and cancellation on its real day, and makes none up.
- A timeline keeps each timeout and check. It has a tile for each day until the ending is known, and marks the notice's. After a decline it gives the day of the next retry, and says if that's saved, brought forward or waiting for Monday. It also tells of a stretch of grace, the day on which a checked charge took the money, and a named day that an outage put off.
- The browser remembers the policy and the outages. Retry on weekdays only and the Last call settings start off, and open that way if a saved policy lacks them. Undoing a reset keeps any setting that's been changed since.

## What's proved

The named rules are proved for every subscriber, policy and pattern of outages. Those about charges are proved of what the simulated processor really did, and not just of what the console believes. Each name heads a comment above its claim, so search for it in these files.

| Rules | Where their claims are |
|-|-|
| Full grace | It's on `Renewal`, in [renewal.stet](site/src/billing/renewal.stet). |
| No blind retry, No dead card, Paused grace, No wrongful cancellation | They're on both `Renewal` and `Recovery`. |
| No needless wait | It's on `charge_due`, in [schedule.stet](site/src/billing/schedule.stet). |
| Always settled | It's on `follow`, in [recovery.stet](site/src/simulation/recovery.stet). |
| All the others | They're on `Recovery`, in recovery.stet, in words that [promises.stet](site/src/simulation/promises.stet) defines. |

These are proved up to a point.

| What's proved | What's only tested |
|-|-|
| On any one day, the [schedule](site/src/billing/schedule.stet) calls for a charge, a reminder or a notice just when the policy says (`charge_due`, `is_reminder_due`, `notice_due`). | The dates over a whole renewal, and how soon an unknown outcome is resolved. |
| A [month](site/src/simulation/month.stet) follows each of its subscribers to the end, under its own policy and outages (`Month`). | That the page gives it what the controls say. |
| A [status](site/src/simulation/recovery/queries.stet) agrees with the real charges and the date of cancellation (`stage_on`). The [tallies](site/src/simulation/tally.stet) have the right count and amount for each status (`Tally.of`), and each [dot](site/src/charts/dots.stet) has its subscriber's (`lay_out`). | Whether a declined renewal shows its decline or "Held by outage" from an outage's second day. Also totals such as "In recovery", and that everyone gets a dot. |
| Just the right renewals count as [failures](site/src/simulation/reports.stet), and each is blamed as the rules say (`failure_of`). | What the tables and their filters make of that. |
| The [forecast](site/src/simulation/forecast.stet) collects just what the processor took, counts just those who were canceled, and has the right cost for anyone who pays (`Forecast.add`). | The cost of someone who's canceled, the total of costs, and the net revenue. |
| The month is [compared](site/src/simulation/effects.stet) with no outage just when some day is down, and the change in the number canceled is right (`outage_effect`). | The changes in money, and when the panel says that people had longer to pay. |
| The [advice](site/src/simulation/what_if.stet) picks the setting that gains most, if any that it tried gains anything (`best`). | Trying each setting or switch, and working out its gain. |
| The console's [audit](site/src/simulation/audit.stet) reads everyone's real charges and days of grace, and reports anyone who's canceled but would have paid with no outage (`Audit.new`, `audit_console`). | How it spots the other four harms, and the counts in Safeguards. |

## What's only tested

- Someone with card trouble who would have been recovered with no outage is also recovered with one. The page checks this as it runs too, and counts anyone who's lost as "Canceled by outage".
- The date of every charge, reminder, notice and day of grace, and the two counts of reminders, are compared with a [separate model](site/src/model.tests) on generated cases. A [shorter model](site/src/calm_model.tests) checks each ending when there's no outage.
- All of a timeline's wording is only tested. That includes whether a charge is called a retry or a resend, and that the next retry goes on the day given unless an outage or a new card comes first.
- So are the made-up banks and people, the careless biller, and saving, resetting and Undo.
- Page tests read back the tables, the drawings and the example above. Pressing a day's bar is tried by finger and mouse, from 320 to 1,920 pixels wide, but in Chromium alone.

## The code

In site/src, billing/ has the console's rules and its schedule, and world/ has the subscribers and the processor. simulation/ runs one against the other and adds up the results, and its recovery.stet is the place to start. charts/ lays out the drawings. Only state/, views/ and app.stet have vars or markup. The tests share the helpers in simulation/samples.tests and views/driver.tests.

The page uses Stet's look, data_table, dialog, tabs, toasts, tooltips, range_slider and icons. It leaves out combobox, since the table's search already finds a subscriber; shortcuts, since the sliders and buttons have keys of their own; and panes, since nothing needs resizing. A dot's name tag is drawn by hand, because a tooltip needs an element and thousands of dots share one path.
