// The carrier's forty fraud rules and its types of fraud, all of which are made up.
import ../model/rules { FraudType, Rule, RuleEntry, Rulebook }

pub table CarrierFraud | label: Str {
  premium_calls        | "Premium calls"
  sim_swap             | "SIM swap"
  false_identity       | "False identity"
  sim_box              | "SIM box"
  roaming              | "Roaming abuse"
  scam_texts           | "Scam texts"
  one_ring             | "One-ring scam"
}

pub table Family | label: Str {
  overseas       | "Overseas calls"
  patterns       | "Calling patterns"
  roaming        | "Roaming"
  texts          | "Texts"
  device         | "SIM and device"
  account        | "Account"
  sign_up        | "Sign-up"
  billing        | "Billing"
}

pub table CarrierRule | family: Family | label: Str           | trigger: Str {
  overseas_spike      | :overseas      | "Overseas spike"     | "Calls abroad reach five times the line's usual"
  risky_prefix        | :overseas      | "High-risk prefix"   | "A call goes to a premium range on the watch list"
  night_calls         | :overseas      | "Night calls abroad" | "Three calls go abroad between 1 and 5 am"
  first_overseas      | :overseas      | "First call abroad"  | "A line calls abroad for the first time"
  old_hotlist         | :overseas      | "Old number hotlist" | "A call goes to a range on the old switch's list"
  parallel_calls      | :patterns      | "Parallel calls"     | "One line carries four calls at once"
  long_calls          | :patterns      | "Very long calls"    | "A call lasts more than two hours"
  one_ring            | :patterns      | "One-ring bursts"    | "A hundred calls hang up after one ring"
  callback_surge      | :patterns      | "Callback surge"     | "Many customers call back one unknown number"
  many_numbers        | :patterns      | "Many new numbers"   | "A line dials fifty new numbers in a day"
  impossible_travel   | :roaming       | "Impossible travel"  | "A SIM is in two countries within an hour"
  roaming_spend       | :roaming       | "Roaming spend"      | "Roaming charges pass $100 in a day"
  partner_report      | :roaming       | "Partner report"     | "A foreign network reports heavy use"
  instant_roaming     | :roaming       | "Roams on day one"   | "A new SIM is first used abroad"
  data_surge          | :roaming       | "Roaming data surge" | "A line uses 5 GB abroad in a day"
  text_burst          | :texts         | "Text burst"         | "A line sends 200 texts in an hour"
  link_texts          | :texts         | "Links in texts"     | "The same link goes to twenty people"
  spam_reports        | :texts         | "Spam reports"       | "Five customers report one sender"
  no_replies          | :texts         | "No replies"         | "A busy line gets no calls or texts back"
  bulk_sender         | :texts         | "Bulk sender"        | "The text gateway sees 200 sends in an hour"
  swap_then_code      | :device        | "Swap, then code"    | "A bank's code arrives just after a SIM swap"
  new_handset         | :device        | "New handset"        | "A SIM moves to a phone it has never used"
  many_sims           | :device        | "Many SIMs, one box" | "One device uses ten SIMs in a week"
  never_moves         | :device        | "SIM never moves"    | "A busy SIM stays on one mast for a day"
  vendor_score        | :device        | "Vendor swap score"  | "A bought-in score marks a SIM swap as risky"
  password_reset      | :account       | "Password reset"     | "The account's password is reset by phone"
  port_out            | :account       | "Quick port-out"     | "The number is moved just after a change of details"
  address_change      | :account       | "Address change"     | "The delivery address changes before an order"
  failed_pins         | :account       | "Failed PINs"        | "A caller gets the account's PIN wrong three times"
  strange_login       | :account       | "Unfamiliar login"   | "Someone signs in from a new place"
  id_mismatch         | :sign_up       | "ID mismatch"        | "The name and birth date don't match the ID"
  thin_credit         | :sign_up       | "Thin credit file"   | "The applicant has almost no credit history"
  shared_address      | :sign_up       | "Shared address"     | "Four new accounts give the same address"
  costly_order        | :sign_up       | "Costly first order" | "A new account orders two top phones on credit"
  throwaway_email     | :sign_up       | "Throwaway email"    | "The email address is less than a week old"
  unpaid_bill         | :billing       | "First charge fails" | "A new account's first payment bounces"
  chargeback          | :billing       | "Chargeback"         | "A cardholder disputes a payment"
  over_limit          | :billing       | "Over credit limit"  | "Unbilled use passes the account's limit"
  many_cards          | :billing       | "Many cards tried"   | "Three cards are tried for one payment"
  spend_jump          | :billing       | "Spend tripled"      | "The week's spend is three times the usual"
}

pub fn rulebook() -> Rulebook {
  Rulebook {
    entries: CarrierRule.all.map(rule => RuleEntry {
      name: rule.name,
      label: rule.label,
      family: rule.family.label,
      trigger: rule.trigger,
    }),
    types: CarrierFraud.all.map(kind => kind.label),
  }
}

pub fn CarrierRule.in_book(self) -> Rule { Rule(Int(self)) }

pub fn CarrierFraud.in_book(self) -> FraudType { FraudType(Int(self)) }

expect CarrierRule.all.size == 40

expect CarrierRule.all.map(rule => rule.family)
  == Family.all.flat_map(family => List.filled(5, family))
