// style.css has a color for each stage, and other things borrow those. These name the classes.
import ../simulation/failure { Failure, failure_for }
import ../simulation/story { Topic }

pub table failure_color(failure: Failure) -> Literal {
  :short_of_funds => "stage-short_of_funds"
  :bank_hold      => "stage-bank_hold"
  :expired_card   => "stage-expired_card"
  :closed_card    => "stage-closed_card"
  :timeout        => "stage-unknown"
  :outage         => "stage-held"
}

pub fn topic_color(topic: Topic) -> Literal {
  match topic {
    :paid_on_time | :new_card => "stage-paid"
    :recovered => "stage-recovered"
    :declined(decline) => failure_color(failure_for(decline))
    :stretch => failure_color(:short_of_funds)
    :unanswered => failure_color(:timeout)
    :outage => failure_color(:outage)
    :letter => "stage-upcoming"
    :canceled => "stage-canceled"
  }
}
