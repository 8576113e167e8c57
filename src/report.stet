// Puts verdicts into words.

must only panic explicitly

import printf
import ./battery { Battery, Fraction }
import ./book { BadStep, Mistake, Refusal, Verdict }
import ./commitments { Call }
import ./requests { Deal, Order, Request, is_printable_ascii }

pub fn verdict_text(order: Order, verdict: Verdict, battery: Battery) -> Text {
  match verdict {
    :accepted => headline(order, "accepted")
    :refused(refusal) => {
      headline(order, "refused: {breach_text(refusal, battery)}") + calls_text(refusal)
    }
  }
}

pub fn mistake_text(order: Order, mistake: Mistake) -> Text {
  headline(order, "error: {reason_text(mistake)}")
}

pub fn bad_step_text(deal: Deal, bad_step: BadStep) -> Text {
  proved require 0 <= bad_step.index < deal.step_line_numbers.size

  line_number = deal.step_line_numbers[bad_step.index]
  headline(:deal(deal), "error: line {line_number}: {reason_text(bad_step.mistake)}")
}

fn reason_text(mistake: Mistake) -> Str {
  match mistake {
    :id_in_use => "a commitment already has that id"
    :unknown_id => "no commitment has that id"
    :not_covered => "that commitment doesn't cover those slots"
  }
}

fn headline(order: Order, outcome: Str) -> Text {
  (line_number, verb, name): (Int, Str, Str) = match order {
    :single(Request { line_number, step: :propose(id, _) }) => (line_number, "propose", id)
    :single(Request { line_number, step: :cancel(id) }) => (line_number, "cancel", id)
    :single(Request { line_number, step: :trim(id, _) }) => (line_number, "trim", id)
    :deal(Deal { line_number, name, .. }) => (line_number, "deal", name)
  }

  // Most names need no change, and so no copy.
  if is_safe_to_print(name) { return "line {line_number}: {verb} {name}: {outcome}\n" }
  "line {line_number}: {verb} {printf.replace_control_chars(name)}: {outcome}\n"
}

fn is_safe_to_print(name: Str) -> Bool {
  is_printable_ascii(name) or not name.chars.any(c => c.is_unsafe_to_print())
}

fn breach_text(refusal: Refusal, battery: Battery) -> Text {
  breach = refusal.breach

  // Rounding goes away from the limit, so that the smallest breach still shows as one.
  amount = amount_text(breach.reached, if breach.limit == :min_energy { :floor } else { :ceiling })
  (outcome, limit) = match breach.limit {
    :max_charge => ("charge at {amount} MW, above", "{battery.max_charge_mw} MW")
    :max_discharge => ("discharge at {amount} MW, above", "{battery.max_discharge_mw} MW")
    :max_energy => ("end with {amount} MWh, above", "{battery.max_mwh} MWh")
    :min_energy => ("end with {amount} MWh, below", "{battery.min_mwh} MWh")
  }

  "slot {breach.slot} would {outcome} the limit of {limit.without_trailing_zeros()}"
}

fn calls_text(refusal: Refusal) -> Text {
  if refusal.calls.is_empty() { return "  with no standby called\n" }

  var text = ""
  for entry in refusal.calls.entry_list().sorted_by(entry => (entry.value.slot, entry.key[..])) {
    call = entry.value

    // The reader lets no control character into an id, but it does allow U+10FE80 to U+10FEFF. Stet
    // uses those for bytes that aren't UTF-8, and so this replaces them too.
    id = printf.replace_control_chars(entry.key)
    power = call.power.text().without_trailing_zeros()
    text.add("  if {id} is called to {call.direction.name} {power} MW in {slots_text(call)}\n")
  }

  text
}

fn slots_text(call: Call) -> Text {
  if call.slot_count == 1 { "slot {call.slot}" } else { "slots {call.slot}-{call.last_slot()}" }
}

// Writes up to six decimal places, and says "about" if there were more.
fn amount_text(amount: Fraction, rounding: Round) -> Text {
  rounded = millionths(amount, rounding)
  is_exact = millionths(amount, :floor) == millionths(amount, :ceiling)
  sign = if rounded < 0 { "-" } else { "" }
  digits = "{(rounded / 1_000_000).abs()}.{Int(rounded % 1_000_000).abs().zero_pad(6)}"
  "{if is_exact { "" } else { "about " }}{sign}{digits.without_trailing_zeros()}"
}

fn millionths(amount: Fraction, rounding: Round) -> i128 {
  amount.numerator.mul_div(1_000_000, amount.denominator, rounding)
    else panic("one slot moves less than 10^21 MWh")
}
