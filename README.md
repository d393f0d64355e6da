# Failed Renewal Recovery

A subscription billing console that chooses when to retry each declined renewal, and keeps a payment outage from canceling customers who did nothing wrong. It follows 3,206 made-up subscribers through a simulated June. It runs in the browser with no server, and is written in Stet, whose pages are experimental.

    stet run --watch    # serves the page, and needs Node 22.15 or later
    stet prove
    stet test           # a few tests need Chromium

## Using it

- **Play the month,** or drag along the chart at the top. Each dot is a subscriber, above the day on which they renew.
- **Tune the policy.** The whole month reruns as you move a slider. Green bars mark the settings that would earn more, and "Try" takes the best.
- **Inject an outage,** or press a day under the dots. Safeguards counts who was harmed, beside a careless biller that's there only for comparison and keeps none of the rules.
- **Read anyone's timeline** by picking their dot, or their name under Subscribers. The other two tables follow each kind of failure, and each day's renewals, to their ends.

The browser remembers the policy and the outages.

| Failure | What the console does |
|-|-|
| Short of funds | Retries on the expected payday, and then at intervals. |
| Bank hold | Retries at intervals, and waits before its first reminder. |
| Expired card | Never retries. Sends reminders, and waits for the bank to reissue it. |
| Closed card | Never retries. Sends reminders. |
| Timeout | Looks the charge up, and resends it only if it never arrived. |
| Outage | Holds charges and reminders, and stops the clock on grace. |

## The rules

These are **proved** for every subscriber, policy and pattern of outages, in [renewal.stet](site/src/billing/renewal.stet) and [recovery.stet](site/src/simulation/recovery.stet). The first three are proved of the simulated processor's ledger, and not just of what the console believes.

1. Nobody is charged twice for the period.
2. No charge is sent while the outcome of an earlier one is unknown.
3. A card that was declined as expired or closed isn't tried again.
4. No day of an outage counts against the grace period.
5. Nobody is canceled until they've been declined, and have then had every day of their grace with the processor up.
6. Nobody is canceled whose money was taken, whose charge has an unknown outcome, or whose card never had anything wrong with it.

These are **only tested:**

- Every renewal ends up paid or canceled. The proofs alone would allow a console that never charged anyone.
- Someone with card trouble who would have been recovered with no outage is also recovered with one. The page checks this for each month that it shows, as "Canceled by outage".
- Retries and reminders go out on the right days. With no outage, each renewal's ending is compared with a [separate model](site/src/model.tests) on generated inputs. With one, the days are checked in examples.
- The figures, charts, tables, forecast, advice and timelines that the page shows. Page tests read them back.

## What the brief left open

- Time moves in whole days. Outages fall in June, and the last renewals are followed into July. There's one period, so nobody renews again.
- An outage comes without warning. That day's charges time out, and some have taken the money. From its second day, charges are held.
- Grace starts the day after the first decline, and also stands still while an outcome is unknown. A retry that would come too late is brought forward to the last day of grace.
- Resending a lost charge doesn't use up a retry, and nor does charging a new card. A new card always works.
- An outage gives people longer to reach payday, so it can lower the number canceled while it raises the costs.
- All rates and costs are invented, and failures are commoner than they would be in a real business. The advice is about this one month, and varies one slider at a time.

## The code

In site/src, billing/ has the console's rules and its schedule, world/ has the subscribers and the processor, and simulation/ runs one against the other and adds up the results. charts/ lays out the drawings. Only state/, views/ and app.stet have vars or markup.

The page uses Stet's look, data_table, dialog, tabs, toasts, tooltips, range_slider and icons. It leaves three parts that might have fitted: combobox, since the table's search already finds a subscriber; shortcuts, since the sliders and buttons have keys of their own; and panes, since nothing needs resizing. A dot's name tag is drawn by hand, because a tooltip needs an element and thousands of dots share one path.
