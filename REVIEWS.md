# Reviews

## 2027-01-08, after Retry on weekdays only

**No bug was found.**

What was tried:

- 21,500 months of the page's 3,206 subscribers, under random policies and outages, from none to nearly every day. Nobody was charged twice, retried unchecked or on a dead card, or lost grace or their subscription to an outage. No weekend retry went with more than one day of grace left. Each retry went on the day that its timeline gave, unless an outage or a new card came first. No one was canceled before the day that a notice named, and each gain checked for a switch matched a rerun of the whole month.
- On the page: sorting the tables, following a row to its subscribers, going back in time from a late page of a table, resetting twice and undoing, full storage, changing the policy in another tab with a timeline open, picking a dot on a phone, and pictures in the light and dark themes.

### For the owner to decide

Each uses the starting policy, but for what it names.

1. **Some retries still go at weekends with the switch on.** This is README.md's open question. There are 40, all on the last day of grace, and 3 of them are paid. Oscar Brandt's retry goes on Sunday, June 13, while the desk is closed. The ticket has it wait for Monday, but he would then be canceled with the money in his account.
2. **An outage can spend the saved retry before grace really ends.** Set Retries to 1, turn on Save the last retry, and take June 8–14 down. Layla Murphy's saved retry goes on June 8, times out, and is later found to have been declined. She has the money from June 10, but is canceled on June 15 with no further try. Beatriz Horvat's retry of the same day never arrived, so it's resent on June 15 and paid. README.md says that this is meant, and Layla is canceled with no outage too.
3. **A retry that was lost can be resent at a weekend, with plenty of grace left.** Turn the switch on, and take June 11 down. Hana Osei's retry of Friday, June 11 never arrives, and her card is tried on Sunday, June 13, with all 7 days of grace left. The ticket lets resends go at weekends, but to her it's a weekend retry.
4. **After a timeout, the gap counts from the day on which the decline is heard.** The ticket and README.md count it "from the retry as it really went". The two differ by a day after a one-day outage. Turn the switch on, and take June 15 down. Yara Rahman's retry of June 15 is found on June 17 to have been declined. A gap of 1 day from that retry has passed by then, but the next goes on June 18, as her timeline says. The gap is counted this way with the switch off too, so a change would move those figures.
