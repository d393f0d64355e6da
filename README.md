# Failed Renewal Recovery

A subscription billing console that chooses when to retry each declined renewal, and keeps a payment outage from canceling customers who did nothing wrong. It follows 3,206 made-up subscribers through a simulated June. It runs in the browser with no server, and is written in Stet, whose pages are experimental.

    stet run --watch    # serves the page, and needs Node 22.15 or later
    stet prove
    stet test           # a few tests need Chromium

## Using it

- **Play the month,** or press a day's bar in the chart at the top, or drag along it. Each dot is a subscriber, above the day on which they renew.
- **Tune the policy.** The whole month reruns as you move a slider. Green bars mark the settings that would earn more, and "Try" takes the best. A switch shows what flipping it would gain, if anything.
- **Inject an outage,** or press a day under the dots. The slider only chooses what the button would inject, and the panel lists the outages that are on, or says that none is. Safeguards counts who was harmed, beside a careless biller that's there only for comparison and keeps none of the rules.
- **See what the outages changed.** While any is on, the Outage panel compares the settled month with the same policy and no outage, whatever day is shown. It gives the changes in net revenue, in costs and in the number canceled. Money is compared in cents, and then rounded as gains are. If fewer are canceled, it says that the outage gave people longer to pay.
- **Read anyone's timeline** by picking their dot, or their name under Subscribers. The other tables follow each kind of failure, each day's renewals and each final notice to their ends.

The browser remembers the policy and the outages. Undoing a reset of the policy keeps any setting that's been changed since. A policy that was saved before there was a last call, or Retry on weekdays only, opens with those off.

| Failure | What the console does |
|-|-|
| Short of funds | Retries on the expected payday, and then at intervals. |
| Bank hold | Retries at intervals, and waits before its first reminder. |
| Expired card | Never retries. Sends reminders, and waits for the bank to reissue it. |
| Closed card | Never retries. Sends reminders. |
| Timeout | Looks the charge up, and resends it only if it never arrived. |
| Outage | Holds charges, reminders and notices, and stops the clock on grace. A charge that was sent as it began is looked up once it ends. |

Each failed renewal is in just one row of By failure. Once a decline has been heard, it's under that decline. Until then it's under Outage if its due day was down, even as the outage's first day, and under Timeout if that day was up.

## Retry on weekdays only

This switch starts off, and the careless biller ignores it. June 1 is a Tuesday, and there are no holidays.

- A retry that would go on a Saturday or a Sunday waits for Monday, even a payday retry or one that an outage held. Waiting doesn't use up a retry.
- If grace would end before Monday, the retry goes on the last day of grace, weekend or not. So does one that's saved for that day.
- The gap to the next retry counts from the day on which the last decline is heard, and weekends count toward it.
- Only retries wait. First charges, resends, new cards, checks on unknown outcomes, reminders, notices and grace all go on at weekends.
- When a decline leaves a retry that will wait, the timeline says that it waits for Monday, and gives the date. If it can't wait, the timeline gives the last day of grace.

## Last call

Three settings aim at the end of grace. All start off, and the careless biller ignores them.

- **Final notice,** of up to 7 days. One notice goes to anyone who's still declined after a day's charge, when that many days of their grace remain after that day. If their whole grace is no longer than that, it goes on the day on which their first decline is heard, even for a bank hold.
  - It names the day of cancellation, supposing no outage to come. An outage can put that day off, and there's no second notice.
  - Like a reminder, it costs $0.20, and never goes during an outage or while an outcome is unknown.
  - It doesn't count against Reminders, and goes even if that's 0. No reminder goes on its day or after.
  - Whenever fewer reminders go out in the settled month than would with it off, under the same outages, the page gives both counts under its slider, and says why.
  - Subscribers treat it as one more reminder, but always read it, however soon it follows another.
- **Save the last retry.** The last retry that the policy allows waits for the last day of grace, even past a payday. It adds no retry, and earlier retries, resends and new cards don't wait.
- **Stretch to payday,** by up to 7 days. If someone's first decline is for short funds, count the calendar days from their due day to their expected payday. If that exceeds the grace period by no more than this setting, their grace is that many days, from the day on which the decline is heard.
  - That's so whether or not the policy waits for payday. Their grace starts and pauses like anyone's, and the notice, the last retry and "Grace left" all go by it.
  - The calendar runs longer by this setting.

Final notices lists those who've been sent one by the day shown, newest first, and then in the order of Subscribers. A timeline shows the notice and marks its tile. It says when grace was stretched, when a retry is being saved, and if an outage put off the day that was named.

## The rules

These are **proved** for every subscriber, policy and pattern of outages, in [renewal.stet](site/src/billing/renewal.stet) and [recovery.stet](site/src/simulation/recovery.stet). Those about charges are proved of what the simulated processor really did, and not just of what the console believes.

1. Nobody is charged twice for the period.
2. No charge is sent while the outcome of an earlier one is unknown.
3. A card that was declined as expired or closed isn't tried again.
4. No day of an outage counts against the grace period, and nor does a day that ends with an outcome unknown.
5. Nobody is canceled until they've been declined, and have then had every day of their grace with the processor up.
6. Nobody is canceled whose money was taken, whose charge has an unknown outcome, who has a new card on file, or whose card never had anything wrong with it.
7. No charge is sent from an outage's second day until it ends, and no reminder or final notice on any of its days.
8. Nobody gets more retries or reminders than the policy allows. A charge that never arrived doesn't use up a retry, and nor does one on a new card.
9. Nobody who's short of funds or on hold is canceled with a retry left, unless their card was tried that same day.
10. Every renewal ends up paid or canceled, by the last day that the page shows.
11. Nobody's status is "Paid on time" or "Recovered" before the payment is known, and nobody whose money was taken on their due day is ever "Recovered".
12. With Final notice on, nobody is canceled without exactly one notice, or before the day that it named. After it they get that many days of grace with the processor up, or all of their grace if that's shorter.
13. A final notice goes only if that setting is on, and only to someone who's been declined, hasn't paid and has no outcome unknown. No reminder goes on its day or after.
14. With Save the last retry on and Retries above 0, nobody who's short of funds or on hold is canceled unless their card was tried with just one day of grace left.
15. Everyone's grace is the grace period, except for those whom Stretch to payday covers. Once they've been declined, theirs is the days from their due day to their expected payday.
16. With Retry on weekdays only, no retry goes on a Saturday or a Sunday unless just one day of grace is left. A retry that never arrived can still be resent at a weekend, however much grace is left.
17. A first charge, a resend or a charge on a new card is never held back for a weekend. Once the earlier outcome is known, only an outage holds one.

These are proved too, **up to a point:**

| What's proved | Where the proof stops |
|-|-|
| The [schedule](site/src/billing/schedule.stet) calls for a charge, a reminder or a final notice on just the days that the policy says, and leaves outages out of each gap. The gap to a retry counts from the day on which the last decline was heard. A retry that has waited out a weekend is called for on Monday, unless an outage holds it. | That's proved of one day at a time. The dates over a whole renewal are only tested. |
| A [month](site/src/simulation/month.stet) follows each of its subscribers to the end, under its own policy and outages. | That the page gives it what the controls say is only tested. |
| On any day, a renewal's [status](site/src/simulation/promises.stet) agrees with its real charges and its date of cancellation. The [tallies](site/src/simulation/tally.stet) have the right count and amount for each status, and each dot has its subscriber's status. | From an outage's second day, whether a declined renewal shows its decline or "Held by outage" is only tested. So are the totals across statuses, such as "In recovery", and that everyone gets a dot. |
| A renewal that's due [counts as a failure](site/src/simulation/reports.stet) unless it's known to have been paid on time, and then it doesn't. It's blamed on a decline that's been heard, if there is one. Otherwise it's blamed on an outage if its due day was down, and on a timeout if not. | What the tables and their filters make of that is only tested, including the counts in By failure. |
| The record that a timeline is written from has each charge, answer, reminder, final notice and cancellation on its real day, and makes none up. | Whether a charge is called a retry or a resend is only tested. So are the other entries, such as a stretch of grace, and all of the wording. |
| The [forecast](site/src/simulation/forecast.stet) collects just what the processor took, and counts just those who were canceled. Someone who pays costs just their charges, their reminders, any notice and the days until their money was taken. | The cost of someone who's canceled is only tested. So are the month's total of costs, and the net revenue. |
| The month is [compared](site/src/simulation/effects.stet) with no outage just when some day is down. The change in the number canceled is what the same people and policy give with the outages removed. | The changes in net revenue and in costs are only tested, as is when the panel says that people had longer to pay. |
| The [advice](site/src/simulation/what_if.stet) picks the setting that gains most, whenever one that it tried gains anything. | Trying each setting, and working out its gain, are only tested, as is the gain beside a switch. |
| The console's [audit](site/src/simulation/audit.stet) reads everyone's real charges and days of grace, and reports anyone who's canceled but would have paid with no outage. | How it spots the other four harms is only tested, as are the counts that Safeguards shows. |

These are **only tested:**

- Someone with card trouble who would have been recovered with no outage is also recovered with one. The page also **checks this as it runs,** and counts anyone who's lost by the day shown as "Canceled by outage".
- The date of every charge, reminder, notice and day of grace, and how soon an unknown outcome is resolved, even at a weekend. They're compared with a [separate model](site/src/model.tests) on generated subscribers, policies and outages. A [shorter one](site/src/calm_model.tests) checks each ending when there's no outage.
- What a timeline says about grace, about a notice, and about the day of the next retry, including a wait for Monday. That day is kept unless an outage or a new card comes first.
- The two counts of reminders under Final notice, and when they're shown. They're compared with that separate model too.
- How the made-up banks and people behave, such as when a new card turns up, and all that the careless biller does.
- That pressing the middle of a day's bar shows that day, by finger or mouse. It's tried in Chromium alone, from 320 to 1,920 pixels wide and from the shortest calendar to the longest.
- The list of final notices and its counts, the rest of the tables' rows, and all that the page draws. Page tests read it back, and compare its figures with the model.

## What the owner has settled

- **A payment dates from the day on which its charge was sent,** whenever the console hears of it. Until then the renewal is "Outcome unknown", and counts as an open failure.
  - If that charge was sent on the due day, the renewal is "Paid on time" from the day on which that's known, and is no longer a failure anywhere.
  - If it was any later charge, the renewal is "Recovered". That includes a charge that was resent, and one that an outage held.
  - The days past due that are costed end on the day of that charge, or else on the day of cancellation.
  - A timeline keeps the timeout, each check and a tile for each day until the outcome is known. The check that finds the money says on which day it was taken.
- **Grace stretches to a payday only as far as Stretch to payday allows.** A retry that would come too late is brought forward to the last day of grace.
- **A retry that the bank declined counts,** even if an outage began that day. So a saved retry that's declined as an outage begins is spent, and isn't sent again when the outage ends.
- **A retry goes on the last day of grace, even at a weekend** with Retry on weekdays only. Waiting would cancel someone with a retry unused.
- **A lost retry can be resent at a weekend,** however much grace is left.
- **There's no second notice** when an outage puts off the day that was named.

## What the brief left open

- Time moves in whole days. Outages fall in June, and the last renewals are followed into July. There's one period, so nobody renews again.
- An outage comes without warning. That day's charges time out, and some have taken the money. From its second day, charges are held.
- Grace starts the day after the first decline, and also stands still while an outcome is unknown.
- A new card always works.
- An earlier retry that's brought forward to the last day of grace takes that day's one try, so the saved retry then goes unused.
- An outage gives people longer to reach payday, so it can lower the number canceled, and even raise the net revenue, while it raises the costs.
- All rates and costs are invented, and failures are commoner than they would be in a real business. The advice is about this one month, and varies one slider or switch at a time.

## The code

In site/src, billing/ has the console's rules and its schedule, world/ has the subscribers and the processor, and simulation/ runs one against the other and adds up the results. charts/ lays out the drawings. Only state/, views/ and app.stet have vars or markup.

The page uses Stet's look, data_table, dialog, tabs, toasts, tooltips, range_slider and icons. It leaves three parts that might have fitted: combobox, since the table's search already finds a subscriber; shortcuts, since the sliders and buttons have keys of their own; and panes, since nothing needs resizing. A dot's name tag is drawn by hand, because a tooltip needs an element and thousands of dots share one path.
