// The kinds of episode that the made-up cases are drawn from.
import ./carrier { CarrierFraud, CarrierRule }

// A rule fires in `percent` of a story's cases, between two numbers of hours after it gets going.
pub data Signal { rule: CarrierRule, percent: Int, from_hour: Int, to_hour: Int }

// A fraud's loss is spread around its usual one.
pub type Truth = fraud(kind: CarrierFraud, usual_loss: Int) | innocent

// `count` is for a typical month, and `slowness` is the most hours that a case takes to get going.
pub data Story {
  truth: Truth,
  count: Int,
  unreviewed_percent: Int,
  slowness: Int,
  signals: List<Signal>,
}

// Returns the rule that was bought or inherited twice over, and fires whenever this one does.
pub table duplicate_of(rule: CarrierRule) -> CarrierRule? {
  :risky_prefix   => :old_hotlist
  :swap_then_code => :vendor_score
  :text_burst     => :bulk_sender
  else            => none
}

fn fraud(
  kind: CarrierFraud,
  count: Int,
  loss: Int,
  slowness: Int,
  signals: [(CarrierRule, Int, Int, Int)],
  unreviewed_percent: Int = 18,
) -> Story {
  Story {
    truth: :fraud(kind, loss),
    count,
    unreviewed_percent,
    slowness,
    signals: signals.map(signal_from),
  }
}

fn innocent(count: Int, unreviewed_percent: Int, signals: [(CarrierRule, Int, Int, Int)]) -> Story {
  Story {
    truth: :innocent,
    count,
    unreviewed_percent,
    slowness: 6,
    signals: signals.map(signal_from),
  }
}

fn signal_from(row: (CarrierRule, Int, Int, Int)) -> Signal {
  Signal { rule: row.0, percent: row.1, from_hour: row.2, to_hour: row.3 }
}

// Each story has a signal that always fires, since a case that raises no alert is never seen.
pub const stories: List<Story> = [
  // A stolen line pumps calls to numbers whose owner shares the takings.
  fraud(:premium_calls, count: 58, loss: 4200, slowness: 2, signals: [
    (:risky_prefix, 100, 0, 1), (:night_calls, 45, 1, 9), (:first_overseas, 35, 1, 2),
    (:overseas_spike, 40, 2, 7), (:spend_jump, 30, 8, 30),
  ]),
  fraud(:premium_calls, count: 38, loss: 6800, slowness: 4, signals: [
    (:parallel_calls, 100, 1, 2), (:overseas_spike, 65, 0, 6), (:long_calls, 45, 0, 5),
    (:over_limit, 45, 5, 20),
  ]),
  fraud(:premium_calls, count: 12, loss: 2100, slowness: 9, signals: [
    (:overseas_spike, 100, 2, 6), (:night_calls, 50, 6, 14),
  ]),

  // A thief takes over a number to receive its owner's bank codes.
  fraud(:sim_swap, count: 52, loss: 3100, slowness: 1, signals: [
    (:swap_then_code, 100, 1, 2), (:new_handset, 70, 2, 4), (:password_reset, 45, 2, 6),
    (:strange_login, 35, 0, 4),
  ]),
  fraud(:sim_swap, count: 24, loss: 2600, slowness: 5, signals: [
    (:port_out, 100, 3, 6), (:failed_pins, 55, 0, 5), (:password_reset, 50, 6, 9),
    (:address_change, 35, 6, 12),
  ]),

  // Phones are ordered on credit in someone else's name.
  fraud(:false_identity, count: 44, loss: 1700, slowness: 8, signals: [
    (:id_mismatch, 100, 2, 8), (:thin_credit, 55, 8, 12), (:costly_order, 55, 1, 14),
    (:throwaway_email, 35, 0, 10), (:unpaid_bill, 40, 48, 90),
  ]),
  fraud(:false_identity, count: 24, loss: 1900, slowness: 20, signals: [
    (:shared_address, 100, 4, 20), (:costly_order, 60, 6, 26), (:thin_credit, 40, 20, 30),
    (:unpaid_bill, 45, 50, 96),
  ]),
  fraud(:false_identity, count: 16, loss: 700, slowness: 10, signals: [
    (:chargeback, 100, 50, 90), (:many_cards, 65, 0, 4),
  ]),
  fraud(:false_identity, count: 7, loss: 1100, slowness: 10, signals: [
    (:unpaid_bill, 100, 48, 96),
  ]),

  // A rack of SIMs passes off calls from abroad as local ones.
  fraud(:sim_box, count: 40, loss: 950, slowness: 12, signals: [
    (:many_sims, 100, 6, 10), (:never_moves, 70, 12, 24), (:many_numbers, 60, 4, 16),
    (:no_replies, 55, 14, 30),
  ]),
  fraud(:sim_box, count: 14, loss: 600, slowness: 16, signals: [
    (:never_moves, 100, 12, 24), (:no_replies, 60, 24, 40),
  ]),

  // A SIM is run hard abroad, where the records take a while to come home.
  fraud(:roaming, count: 32, loss: 2900, slowness: 5, signals: [
    (:partner_report, 100, 8, 22), (:roaming_spend, 70, 4, 20), (:instant_roaming, 50, 0, 2),
    (:data_surge, 45, 22, 30),
  ]),
  fraud(:roaming, count: 15, loss: 1300, slowness: 6, signals: [
    (:impossible_travel, 100, 0, 3), (:roaming_spend, 45, 4, 14), (:new_handset, 45, 3, 6),
  ]),

  // Texts with a link to a fake bank go out in bulk.
  fraud(:scam_texts, count: 44, loss: 380, slowness: 2, signals: [
    (:text_burst, 100, 0, 1), (:link_texts, 55, 1, 3), (:spam_reports, 45, 4, 20),
    (:no_replies, 25, 14, 30),
  ]),
  fraud(:scam_texts, count: 16, loss: 260, slowness: 8, signals: [
    (:spam_reports, 100, 8, 22), (:link_texts, 60, 2, 8),
  ]),

  // Missed calls tempt people to ring back a costly number.
  fraud(:one_ring, count: 30, loss: 820, slowness: 2, signals: [
    (:one_ring, 100, 0, 2), (:callback_surge, 75, 2, 8), (:many_numbers, 45, 2, 6),
  ]),
  fraud(:one_ring, count: 8, loss: 540, slowness: 4, signals: [(:callback_surge, 100, 3, 9)]),

  // Nobody has looked at these, so their rule seems useless until someone does.
  fraud(
    :premium_calls,
    count: 5,
    loss: 5200,
    slowness: 20,
    signals: [(:over_limit, 100, 10, 40)],
    unreviewed_percent: 100,
  ),

  // Customers with family abroad.
  innocent(count: 150, unreviewed_percent: 0, signals: [
    (:night_calls, 100, 0, 6), (:first_overseas, 25, 0, 2), (:long_calls, 25, 2, 8),
  ]),
  innocent(count: 105, unreviewed_percent: 0, signals: [
    (:first_overseas, 100, 0, 2), (:spend_jump, 25, 8, 30),
  ]),
  innocent(count: 40, unreviewed_percent: 30, signals: [
    (:overseas_spike, 100, 0, 2), (:night_calls, 40, 2, 9),
  ]),
  innocent(count: 26, unreviewed_percent: 30, signals: [
    (:risky_prefix, 100, 0, 1), (:first_overseas, 45, 1, 2),
  ]),

  // Customers on holiday.
  innocent(count: 110, unreviewed_percent: 0, signals: [
    (:data_surge, 100, 2, 20), (:roaming_spend, 45, 4, 24), (:spend_jump, 30, 10, 40),
  ]),
  innocent(count: 45, unreviewed_percent: 0, signals: [
    (:roaming_spend, 100, 4, 24), (:first_overseas, 35, 0, 4),
  ]),
  innocent(count: 18, unreviewed_percent: 30, signals: [
    (:instant_roaming, 100, 0, 2), (:partner_report, 30, 8, 22),
  ]),
  innocent(count: 12, unreviewed_percent: 30, signals: [(:impossible_travel, 100, 0, 2)]),

  // Customers who have a new phone, have moved house or have forgotten a password.
  innocent(count: 165, unreviewed_percent: 0, signals: [
    (:new_handset, 100, 0, 3), (:strange_login, 35, 0, 6), (:password_reset, 20, 1, 8),
  ]),
  innocent(count: 30, unreviewed_percent: 30, signals: [
    (:swap_then_code, 100, 0, 1), (:new_handset, 75, 1, 3),
  ]),
  innocent(count: 70, unreviewed_percent: 10, signals: [
    (:password_reset, 100, 0, 2), (:strange_login, 30, 2, 5),
  ]),
  innocent(count: 30, unreviewed_percent: 25, signals: [
    (:failed_pins, 100, 0, 1), (:password_reset, 55, 1, 3), (:port_out, 20, 3, 9),
  ]),
  innocent(count: 62, unreviewed_percent: 12, signals: [
    (:address_change, 100, 0, 2), (:strange_login, 25, 2, 6),
  ]),

  // Students and newcomers opening an account.
  innocent(count: 115, unreviewed_percent: 0, signals: [
    (:thin_credit, 100, 0, 2), (:throwaway_email, 35, 0, 2),
  ]),
  innocent(count: 36, unreviewed_percent: 30, signals: [
    (:shared_address, 100, 0, 4), (:thin_credit, 55, 4, 6), (:id_mismatch, 20, 1, 5),
  ]),
  innocent(count: 28, unreviewed_percent: 30, signals: [
    (:costly_order, 100, 0, 4), (:unpaid_bill, 25, 48, 90),
  ]),

  // Small firms, clubs and schools.
  innocent(count: 60, unreviewed_percent: 0, signals: [
    (:many_numbers, 100, 2, 9), (:long_calls, 30, 2, 8),
  ]),
  innocent(count: 20, unreviewed_percent: 30, signals: [
    (:parallel_calls, 100, 0, 2), (:many_numbers, 50, 2, 9), (:callback_surge, 20, 3, 9),
  ]),
  innocent(count: 34, unreviewed_percent: 30, signals: [
    (:text_burst, 100, 0, 1), (:link_texts, 50, 1, 3),
  ]),

  // Alarms and meters that have a SIM.
  innocent(count: 45, unreviewed_percent: 0, signals: [(:no_replies, 100, 14, 30)]),
  innocent(count: 32, unreviewed_percent: 30, signals: [
    (:never_moves, 100, 12, 24), (:no_replies, 60, 24, 40), (:many_sims, 15, 12, 30),
  ]),

  // Customers having an expensive month.
  innocent(count: 85, unreviewed_percent: 0, signals: [
    (:spend_jump, 100, 8, 30), (:over_limit, 45, 12, 40),
  ]),
  innocent(count: 30, unreviewed_percent: 12, signals: [(:over_limit, 100, 10, 40)]),
  innocent(count: 18, unreviewed_percent: 30, signals: [
    (:many_cards, 100, 0, 2), (:chargeback, 25, 50, 90),
  ]),
]
