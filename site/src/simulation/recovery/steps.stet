// What's done for one renewal in a day. The requires and claims here only help the proofs along.
part of recovery

fn Recovery.run_day(edit self, today: Day) {
  proved require @is_running(today) and not @renewal.is_settled()
  proved require @is_before_the_mail() and @renewal.first_declined_on != today
  claim @is_before_the_mail() and @renewal.first_declined_on != today + 1
  claim @today() == today + 1
  claim if @renewal.is_settled() { @is_finished() } else { @is_running(today + 1) }

  @receive_card(today)
  @check_unknown_outcome(today)
  @charge_if_due(today)
  @give_notice_if_due(today)
  @remind_if_due(today)
  @close_day(today)
}

fn Recovery.receive_card(edit self, today: Day) {
  proved require not @renewal.is_settled() and @is_before_the_mail()

  declined_on = @renewal.first_declined_on else return
  if @renewal.card > 0 { return }
  source = @subscriber.luck.new_card(declined_on, @reminders, @notice?.sent_on, today) else return
  @renewal.replace_card()
  note(edit @journal, today, :card_replaced(source))
}

fn Recovery.check_unknown_outcome(edit self, today: Day) {
  proved require @is_running(today) and @is_before_the_mail() and @can_tell_of_decline()
  claim @renewal.standing() != :unknown or today < last_lookup
  claim @can_tell_of_decline()

  if @renewal.standing() != :unknown or @renewal.outages.is_down(today) { return }
  outcome = @ledger.look_up(@subscriber, today, @renewal.outages)
  reply = hear(edit @renewal, outcome, @policy, @subscriber.payday(), today)
  note(edit @journal, today, :looked_up(reply))
}

fn Recovery.charge_if_due(edit self, today: Day) {
  proved require @is_running(today) and @is_before_the_mail() and @can_tell_of_decline()
  proved require @renewal.standing() != :unknown or today < last_lookup
  claim @is_done_for_today() and @can_tell_of_decline()

  occasion = schedule.charge_due(@renewal, @policy, @subscriber.payday(), today) else return

  // Every earlier try was declined, so the schedule has counted them all.
  prove schedule.declines_heard(@renewal) == tries_used(@ledger.charges)
  prove @renewal.card > 0 or tries_used(@ledger.charges) <= @policy.retries

  // So no money has been taken yet.
  prove payments(@ledger.charges) == 0

  // All the grace that's been used was used before today, which tells how much a retry finds left.
  prove @renewal.grace_spent.count(it => it < today) == @renewal.grace_spent.size

  @renewal.begin_charge(today)
  outcome = @ledger.charge(@subscriber, @renewal.card, today, @renewal.outages)
  reply = hear(edit @renewal, outcome, @policy, @subscriber.payday(), today)
  note(edit @journal, today, :charged(occasion, reply))
}

// Books the outcome of the latest charge, and works out what follows from it. This can't take the
// whole Recovery, whose claims don't hold again until the reply has been noted.
fn hear(
  edit renewal: Renewal,
  outcome: Outcome?,
  policy: Policy,
  payday: Day,
  today: Day,
) -> Reply {
  proved require renewal.standing() == :unknown

  grace_before = renewal.grace_allowed
  if outcome is some(known) { renewal.record_answer(today, known) }
  :past_due(decline) = renewal.standing() else return Reply { outcome }

  // There's nothing to wait for if grace runs out tonight.
  wait = if renewal.is_last_day_of_grace(today) {
    none
  } else {
    schedule.wait_after(decline, renewal, policy, payday, today)
  }

  Reply { outcome, wait, has_stretched_grace: renewal.grace_allowed > grace_before }
}

fn Recovery.give_notice_if_due(edit self, today: Day) {
  proved require @is_running(today) and @is_before_the_mail()
  claim @notice is not none or not schedule.is_time_for_notice(@renewal, @policy, today)

  if @notice is not none { return }
  notice = schedule.notice_due(@renewal, @policy, today) else return
  @notice = notice
  note(edit @journal, today, :gave_notice(notice.named_day))
}

fn Recovery.remind_if_due(edit self, today: Day) {
  proved require @is_running(today)

  if @notice is not none { return }
  if not schedule.is_reminder_due(@renewal, @policy, @reminders, today) { return }
  @reminders.push(today)
  note(edit @journal, today, :reminded(@reminders.size))
}

fn Recovery.close_day(edit self, today: Day) {
  proved require @is_running(today)
  proved require @is_done_for_today() and @can_tell_of_decline()
  proved require @notice is not none or not schedule.is_time_for_notice(@renewal, @policy, today)
  claim if @renewal.is_settled() { @is_finished() } else { @is_running(today + 1) }

  @renewal.close_day(today)
  @stages.push(stage_for(@renewal.standing(), @renewal.paid_on() != @subscriber.renews_on))
  if @renewal.outages.is_down(today) { note(edit @journal, today, :paused) }
  if @renewal.standing() == :canceled { note(edit @journal, today, :canceled) }
}
