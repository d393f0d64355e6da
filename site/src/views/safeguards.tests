import test_tabs { BrowserTab, css, open_tab }
import ../model { fates }
import ./driver { inject }

with test_tabs

fn harmed(tab: BrowserTab, harm: Str) -> List<Text> { tab.texts(css(".harm-{harm} dd")) }

test "the safeguards count the harm that a careless biller has done so far" {
  tab = open_tab("/")
  expect tab.is_visible("Inject an outage to see.")
  tab.type("Retries", "1")
  tab.type("Reminders", "0")

  // These are the people whose one careless retry has come by June 18.
  retried = fates().filter(it => it.subscriber.renews_on <= 16).map(it => it.subscriber.luck)
  blind = retried.filter(it => it.first_charge_times_out)
  twice = blind.count(it => it.timeouts_arrive and it.trouble == :no_trouble)
  arrived = retried.filter(it => it.timeouts_arrive or not it.first_charge_times_out)
  dead = arrived.count(it => it.trouble is :closed_card | :expired_card(false))
  expect harmed(tab, "charged_twice") == ["0", "{twice}"]
  expect harmed(tab, "retried_blind") == ["0", "{blind.size}"]
  expect harmed(tab, "dead_card_retried") == ["0", "{dead}"]
  expect harmed(tab, "grace_lost") == ["0", "0"]
  expect tab.texts(css(".harm-grace_lost dt")) == ["Here", "Careless"]
  expect tab.texts(css(".harms .safe")) == ["0", "0", "0", "0", "0"]
}

test "a month-long outage cancels nobody here, and every good card under a careless biller" {
  tab = open_tab("/")
  tab.type("Retries", "0")
  tab.type("Reminders", "0")
  tab.type("Grace period", "1")
  inject(tab, 1, 30)
  tab.type("Day shown", "30")

  lapsed = fates().filter(it => it.subscriber.renews_on <= 29).map(it => it.subscriber.luck)
  blameless = lapsed.count(it => it.trouble == :no_trouble and not it.first_charge_times_out)
  expect harmed(tab, "grace_lost") == ["0", lapsed.size.with_commas()]
  expect harmed(tab, "canceled_by_outage") == ["0", blameless.with_commas()]

  tab.click(css(".harm-canceled_by_outage button"))
  expect tab.texts(css(".past strong"))
    == ["The renewal timed out", "Processor down through June 30"]
  expect tab.texts(css(".spared li"))
    == ["June 2: Grace lost to outage", "June 2: Canceled by outage"]
}
