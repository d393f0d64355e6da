# Reviews

## 2027-01-08, after Retry on weekdays only

**No bug was found.**

What was tried:

- 21,500 months of the page's 3,206 subscribers, under random policies and outages, from none to nearly every day. Nobody was charged twice, retried unchecked or on a dead card, or lost grace or their subscription to an outage. No weekend retry went with more than one day of grace left. Each retry went on the day that its timeline gave, unless an outage or a new card came first. No one was canceled before the day that a notice named, and each gain checked for a switch matched a rerun of the whole month.
- On the page: sorting the tables, following a row to its subscribers, going back in time from a late page of a table, resetting twice and undoing, full storage, changing the policy in another tab with a timeline open, picking a dot on a phone, and pictures in the light and dark themes.

### For the owner to decide

Each uses the starting policy, but for what it names.

1. **Some retries still go at weekends with the switch on.** This is README.md's open question. There are 40, all on the last day of grace, and 3 of them are paid. Oscar Brandt's retry goes on Sunday, June 13, while the desk is closed. The ticket has it wait for Monday, but he would then be canceled with the money in his account.
2. **An outage can spend the saved retry before grace really ends.** Set Retries to 1, turn on Save the last retry, and take June 8–14 down. Layla Murphy's saved retry goes on June 8, times out, and is later found to have been declined. She has the money from June 10, but is canceled on June 15 with no further try. Beatriz Horvat's retry of the same day never arrived, so it's resent on June 15 and paid. README.md says that this is meant, and Layla is canceled with no outage too.
3. **A retry that was lost can be resent at a weekend, with plenty of grace left.** Turn the switch on, and take June 11 down. Hana Osei's retry of Friday, June 11 never arrives, and her card is tried on Sunday, June 13, with all 7 days of grace left. The ticket lets resends go at weekends, but to her it's a weekend retry.
4. **After a timeout, the gap counts from the day on which the decline is heard.** The ticket and README.md count it "from the retry as it really went". The two differ by a day after a one-day outage. Turn the switch on, and take June 15 down. Yara Rahman's retry of June 15 is found on June 17 to have been declined. A gap of 1 day from that retry has passed by then, but the next goes on June 18, as her timeline says. The gap is counted this way with the switch off too, so a change would move those figures.

## 2027-01-08, a second look

**No bug was found.** The four cases above are still open.

What was tried, all on the built page in Chromium:

- 70 random policies, outages and days, against a model written for this review. The net revenue, costs, legend, chart's peak, both columns of Safeguards and all four tables agreed with it, and so did Subscribers under three filters at once. The wording of 210 timelines was read.
- 36 "Try" offers, taken one after another under four patterns of outages. Each gained what it said, to within rounding.
- Injecting twice, injecting during play, splitting an outage, both ends of the outage slider by mouse and keys, and shortening the calendar during play.
- Double clicks, Undo with a timeline open, odd searches, picking dots at three widths, and windows from 320 to 1,920 pixels wide.
- Saved settings that were cut short, out of range or had an unknown field. The page opened each time, and kept a copy of what it couldn't read.
- The longest grace and the most retries, with all of June down. A slider's move was drawn within 60 ms, and the advice took about a second.

### For the owner to decide

Each uses the starting policy, but for what it names. README.md allows for all of them.

1. **Someone can be canceled weeks after the day that their notice named, with no further word.** Set Final notice to 3, and take June 6–30 down. Rafael Reyes is told on June 5 that he'll be canceled on June 8. That day passes, he hears nothing more, and he's canceled on July 3. With June 11–17 down instead, 16 people are canceled after their named day, among them Keiko Ueda, on the processor's first day back.
2. **A long final notice silences the reminders, and so cancels more people.** Set Final notice to 7. The panel still says 2 reminders, but the notice goes on the day of the first decline, so none is sent. 371 are canceled, up from 313. Ines Alvarez, who otherwise answers her second reminder and pays on June 5, is canceled on June 8. The page shows the loss of $1,981, but not why.
3. **A one-day outage shows no failures under "Outage".** Take June 15 down, and go to July 10. By failure has 0 for Outage, while Timeout goes from 37 to 76, since an outage's first day is filed under timeouts. Someone who reads that row would think that the outage touched nobody.
4. **A short outage can raise the net revenue.** Take June 5 and June 7 down, and it goes from $79,842 to $80,048, since paused grace gives people longer to pay. README.md says that an outage can lower the number canceled, but the page doesn't explain it.

## Since those reviews

The owner has answered all eight cases, so none is open. The first review's 1 to 3 and the second's 1 are listed in README.md as settled, and the other four have been put right.
