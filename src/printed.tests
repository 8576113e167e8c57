// Runs the real command, and checks what it prints as a doubtful operator would: by reading each
// refusal's calls off the page, and replaying them in the model.
import json
import server/scenarios { run_command }
import ./battery { Limit }
import ./book { BadStep }
import ./commitments { Direction }
import ./main as command
import ./model {
  Called, Order, Promise, Ratio, Span, Step, World, cramped_worlds, every_promise, every_span,
  excess, first_unsafe_slot, replay, roomy, take_steps, without_mistakes,
}

type Amount = Decimal(6)

// One request's first line of output, and the indented lines below it.
data Answer { headline: Text, details: List<Text> = [] }

fn answers_in(output: Str) -> List<Answer> {
  var answers = List<Answer>()
  for line in output.lines() {
    if line.strip_prefix("  ") is some(detail) {
      answers[answers.size - 1].details.push(detail)
    } else {
      answers.push(Answer { headline: line })
    }
  }

  answers
}

fn span_text(span: Span) -> Text {
  if span.first == span.last { "{span.first}" } else { "{span.first}-{span.last}" }
}

fn request_line(step: Step) -> Text {
  match step {
    :propose(id, Promise { kind, direction, span, megawatts }) => {
      "propose {id.spelling} {kind.name} {direction.name} {span_text(span)} {megawatts}\n"
    }
    :cancel(id) => "cancel {id.spelling}\n"
    :trim(id, span) => "trim {id.spelling} {span_text(span)}\n"
  }
}

fn order_lines(order: Order) -> Text {
  lines = order.steps().map(request_line).join("")
  if order is :deal(_) { "deal PO#7\n{lines}end\n" } else { lines }
}

// Returns the first and the last of "slot 2" or "slots 0-2".
fn read_slots(noun: Str, numbers: Str) -> (Int, Int) {
  match (noun, numbers.split('-').map(number => number.to_int() else panic("that isn't a slot"))) {
    ("slot", [only]) => (only, only)
    ("slots", [first, last]) if first < last => (first, last)
    else => panic("those aren't slots")
  }
}

// Returns the MW that's called of each standby, having checked that its buyer may call for that.
fn read_calls(details: [Text], promises: Map<Text, Promise>) -> Called {
  var calls = Called(), listed = List<(Int, Text)>()
  if details == ["with no standby called"] { return calls }

  expect not details.is_empty()
  for detail in details {
    ["if", id, "is", "called", "to", direction, power, "MW", "in", noun, numbers] =
      detail.words().list() else panic("that isn't a call")
    promise = promises[id]
    megawatts = power.to_int() else panic("that isn't a whole number of MW")
    expect promise.kind == :standby
    expect Direction.from_name(direction) == promise.direction
    expect megawatts == promise.megawatts

    (first, last) = read_slots(noun, numbers)
    expect promise.span.has(first) and promise.span.has(last)
    for slot in first..=last { calls[(id, slot)] = megawatts }
    expect listed.all(((_, other)) => other != id)
    listed.push((first, id))
  }

  expect listed.is_sorted()
  calls
}

// A printed amount is exact, or else it says "about", and is the next millionth past the limit.
fn expect_amount(words: [Str], value: Ratio, limit: Limit) {
  printed = Amount.read(words[words.size - 1]) else panic("that isn't a number")
  surplus = printed.units * value.bottom - value.top * 1_000_000
  match words {
    [_] => expect surplus == 0
    ["about", _] =>
      expect 0 < (if limit == :min_energy { -surplus } else { surplus }) < value.bottom
    else => panic("that isn't an amount")
  }
}

fn expect_replays(reason: Str, details: [Text], world: World, promises: Map<Text, Promise>) {
  slot = first_unsafe_slot(world, promises) else panic("a safe change was refused")
  outcome = replay(world, promises, read_calls(details, promises))[slot]
  ceiling = world.floor + world.spare + world.room
  wordings: List<(Limit, Text, Text)> = [
    (:max_charge, "charge at", "MW, above the limit of {world.max_charge} MW"),
    (:max_discharge, "discharge at", "MW, above the limit of {world.max_discharge} MW"),
    (:max_energy, "end with", "MWh, above the limit of {ceiling} MWh"),
    (:min_energy, "end with", "MWh, below the limit of {world.floor} MWh"),
  ]
  for (limit, opening, closing) in wordings {
    amount =
      reason.strip_prefix("slot {slot} would {opening} ")?.strip_suffix(" {closing}") else continue
    value = excess(world, outcome, limit) else panic("the printed calls don't break that limit")
    expect_amount(amount.words().list(), value, limit)
    return
  }

  panic("the refusal doesn't name the earliest slot in danger, and one of the battery's limits")
}

fn expect_true_output(world: World, orders: [Order], output: Str, exit_code: Int) {
  answers = answers_in(output)
  expect answers.size == orders.size

  var promises = Map<Text, Promise>(), has_mistake = false, line_number = 1
  for index, order in orders {
    subject = match order {
      :single(:propose(id, _)) => "propose {id.spelling}"
      :single(:cancel(id)) => "cancel {id.spelling}"
      :single(:trim(id, _)) => "trim {id.spelling}"
      :deal(_) => "deal PO#7"
    }

    Answer { headline, details } = answers[index]
    verdict = headline.strip_prefix("line {line_number}: {subject}: ")
      else panic("that answers another request")
    var wanted = promises
    if take_steps(edit wanted, order.steps()) is some(BadStep { index: at, mistake }) {
      place = if order is :deal(_) { "line {line_number + 1 + at}: " } else { "" }
      reason = match mistake {
        :unknown_id => "no commitment has that id"
        :id_in_use => "a commitment already has that id"
        :not_covered => "that commitment doesn't cover those slots"
      }

      expect verdict == "error: {place}{reason}" and details.is_empty()
      has_mistake = true
    } else if verdict.strip_prefix("refused: ") is some(reason) {
      expect_replays(reason, details, world, wanted)
    } else {
      expect verdict == "accepted" and details.is_empty()
      expect first_unsafe_slot(world, wanted) is none
      promises = wanted
    }

    line_number += order_lines(order).count("\n")
  }

  expect exit_code == if has_mistake { 1 } else { 0 }
}

// Returns the output, once it's been checked.
fn audit(world: World, orders: [Order]) -> Text {
  scenarios.write_file("battery", json.encode(world.battery()))
  run = run_command("battery", input: orders.map(order_lines).join(""))
  expect run.stderr == ""
  expect_true_output(world, orders, run.stdout, run.exit_code)
  run.stdout
}

// Checks that each limit was broken by some calls, in this kind of request.
fn expect_every_breach(answers: [Answer], verb: Str) {
  for breach in ["would charge", "would discharge", "MWh, above", "MWh, below"] {
    expect answers.any(
      answer => answer.headline.contains(verb)
        and answer.headline.contains(breach)
        and answer.details[0].starts_with("if ")
    )
  }
}

test "every printed verdict is true" (world: World, orders: List<Order>) with scenarios {
  scenarios.run(command.main, autostart: false, () => {
    _ = audit(world, orders)
    _ = audit(world, without_mistakes(world, orders))
  })
}

test "the printed verdicts on any two promises are true" with scenarios {
  promises = every_promise()
  var orders = List<Order>()
  for first in promises {
    for second in promises {
      // The last two steps leave the book empty for the deals, and those do for the next pair.
      steps: List<Step> = [
        :propose(:a, first),
        :propose(:b, second),
        :cancel(:a),
        :cancel(:b),
        :cancel(:a),
      ]
      orders.extend(steps.map(step => Order.single(step)))
      orders.extend([:deal(steps[..2]), :deal(steps[2..4])])
    }
  }

  scenarios.run(command.main, autostart: false, () => {
    answers = cramped_worlds.flat_map(world => answers_in(audit(world, orders)))
    for verb in ["propose", "cancel", "deal"] { expect_every_breach(answers, verb) }
  })
}

test "the printed verdicts on trimming a block beside any promise are true" with scenarios {
  promises = every_promise()
  var orders = List<Order>()
  for first in promises.filter(promise => promise.span == Span { first: 0, last: 2 }) {
    for second in promises {
      for span in every_span() {
        // The last deal leaves the book empty for the next pair.
        orders.extend([
          :deal([:propose(:a, first), :propose(:b, second)]),
          :single(:trim(:a, span)),
          :deal([:cancel(:a), :cancel(:b)]),
        ])
      }
    }
  }

  scenarios.run(command.main, autostart: false, () => {
    answers = (cramped_worlds[..] + [roomy]).flat_map(world => answers_in(audit(world, orders)))
    expect_every_breach(answers, "trim")
  })
}
