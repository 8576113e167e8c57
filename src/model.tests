// Compares the book with a model that tries every pattern of calls in whole megawatts, partial ones
// too. The model is written from the spec, and does its own arithmetic in ordinary fractions.
import random
import ./battery { Battery, Efficiency, Limit, MegawattHours, Megawatts }
import ./book as library { BadStep, Book, Mistake, Refusal }
import ./commitments { Commitment, Direction, Kind, Slots }

const slots = 3

pub type Small = Int where 0 <= it <= 3
pub type EarlySlot = Int where 0 <= it < slots

pub table Loss | efficiency: Efficiency | kept: Int | out_of: Int {
  nothing      | 1                      | 1         | 1
  slight       | 0.9                    | 9         | 10
  quarter      | 0.75                   | 3         | 4
  half         | 0.5                    | 1         | 2
}

// Everything is in whole MW and MWh, so that limits are often met exactly.
pub data World {
  has_half_hours: Bool,
  floor: Small,
  spare: Small,
  room: Small,
  max_charge: Small,
  max_discharge: Small,
  going_in: Loss,
  coming_out: Loss,
}

// These are easy to take for each other, for a comment or for a keyword.
pub table Id | spelling: Str {
  a          | "PO#7"
  b          | "po#7"
  c          | "#7"
  d          | "cancel"
  e          | "Überlandwerk"
}

pub data Span { first: EarlySlot, last: EarlySlot } where first <= last
pub data Promise { kind: Kind, direction: Direction, span: Span, megawatts: Small }
pub type Step = propose(Id, Promise) | cancel(Id) | trim(Id, Span)
pub type Order = single(Step) | deal(List<Step>)

pub data Ratio { top: Int, bottom: Int }

// What the battery does in one slot.
pub data Outcome { power: Int, stored: Ratio }

// The MW that's called of each standby, by its id and a slot.
pub type Called = Map<(Text, Int), Int>

pub fn Span.has(self, slot: Int) -> Bool { @first <= slot <= @last }

fn Span.has_all(self, other: Span) -> Bool { @has(other.first) and @has(other.last) }

fn Span.slots(self) -> Slots { Slots { slot: @first, slot_count: @last - @first + 1 } }

fn World.at_start(self) -> Ratio { Ratio { top: @floor + @spare, bottom: 1 } }

fn run_slot(world: World, stored: Ratio, power: Int) -> Outcome {
  slots_per_hour = if world.has_half_hours { 2 } else { 1 }
  (top, bottom) = if power > 0 {
    (power * world.going_in.kept, slots_per_hour * world.going_in.out_of)
  } else {
    (power * world.coming_out.out_of, slots_per_hour * world.coming_out.kept)
  }

  Outcome {
    power,
    stored: Ratio {
      top: stored.top * bottom + top * stored.bottom,
      bottom: stored.bottom * bottom,
    },
  }
}

pub fn replay(world: World, promises: Map<Text, Promise>, calls: Called) -> List<Outcome> {
  var stored = world.at_start(), outcomes = List<Outcome>()
  for slot in 0..slots {
    var power = 0
    for id, promise in promises {
      if not promise.span.has(slot) { continue }
      amount = if promise.kind == :firm { promise.megawatts } else { calls.get((id, slot)) else 0 }
      power += if promise.direction == :charge { amount } else { -amount }
    }

    outcome = run_slot(world, stored, power)
    stored = outcome.stored
    outcomes.push(outcome)
  }

  outcomes
}

// Returns the value that breaks this limit, or none if the limit is kept.
pub fn excess(world: World, outcome: Outcome, limit: Limit) -> Ratio? {
  Outcome { power, stored } = outcome
  match limit {
    :max_charge if power > world.max_charge => Ratio { top: power, bottom: 1 }
    :max_discharge if -power > world.max_discharge => Ratio { top: -power, bottom: 1 }
    :max_energy if stored.top > (world.floor + world.spare + world.room) * stored.bottom => stored
    :min_energy if stored.top < world.floor * stored.bottom => stored
    else => none
  }
}

// Returns each net power that some calls could give this slot.
fn every_power(promises: Map<Text, Promise>, slot: Int) -> Set<Int> {
  var powers = Set.of([0])
  for _, promise in promises {
    if not promise.span.has(slot) { continue }
    least = if promise.kind == :firm { promise.megawatts } else { 0 }
    for power in replace(edit powers, Set()) {
      for amount in least..=promise.megawatts {
        powers.add(power + if promise.direction == :charge { amount } else { -amount })
      }
    }
  }

  powers
}

// Buyers choose afresh in each slot, so each of its powers is tried after each history.
pub fn first_unsafe_slot(world: World, promises: Map<Text, Promise>) -> Int? {
  var histories: List<Ratio> = [world.at_start()]
  for slot in 0..slots {
    powers = every_power(promises, slot)
    for stored in histories.take() {
      for power in powers {
        outcome = run_slot(world, stored, power)
        if Limit.all.any(limit => excess(world, outcome, limit) is not none) { return slot }
        histories.push(outcome.stored)
      }
    }
  }

  none
}

fn expect_real(refusal: Refusal, world: World, promises: Map<Text, Promise>) {
  var calls = Called()
  for id, call in refusal.calls {
    promise = promises[id]
    expect (promise.kind, promise.direction) == (:standby, call.direction)
    expect call.power == promise.commitment().power
    for slot in call.slot..=call.last_slot() {
      expect promise.span.has(slot)
      calls[(id, slot)] = promise.megawatts
    }
  }

  breach = refusal.breach
  outcome = replay(world, promises, calls)[breach.slot]
  value = excess(world, outcome, breach.limit) else panic("the calls don't break that limit")
  expect breach.reached.numerator * value.bottom == breach.reached.denominator * value.top

  // Every buyer who's named makes a difference, in every slot that's named.
  for call, _ in calls {
    var others = copy calls
    _ = others.swap_remove(call)
    if excess(world, replay(world, promises, others)[breach.slot], breach.limit) is some(rest) {
      expect rest.top * value.bottom != value.top * rest.bottom
    }
  }
}

pub fn World.battery(self) -> Battery {
  Battery {
    slot_seconds: if @has_half_hours { 1800 } else { 3600 },
    start_mwh: MegawattHours(@floor + @spare),
    min_mwh: MegawattHours(@floor),
    max_mwh: MegawattHours(@floor + @spare + @room),
    max_charge_mw: Megawatts(@max_charge),
    max_discharge_mw: Megawatts(@max_discharge),
    charge_efficiency: @going_in.efficiency,
    discharge_efficiency: @coming_out.efficiency,
  }
}

fn Promise.commitment(self) -> Commitment {
  Commitment {
    kind: @kind,
    direction: @direction,
    slot: @span.first,
    slot_count: @span.last - @span.first + 1,
    power: Megawatts(@megawatts),
  }
}

pub fn Order.steps(self) -> List<Step> {
  match self {
    :single(step) => [step]
    :deal(steps) => steps
  }
}

fn take_step(edit promises: Map<Text, Promise>, step: Step) -> Mistake? {
  match step {
    :propose(id, promise) => if promises.put(id.spelling, promise) is not none { return :id_in_use }
    :cancel(id) => if promises.swap_remove(id.spelling) is none { return :unknown_id }
    :trim(id, span) => {
      edit promise = promises.get(id.spelling) else return :unknown_id
      if not promise.span.has_all(span) { return :not_covered }
      promise.span = span
    }
  }

  none
}

// Takes the steps in order, up to the first that's a mistake, and returns that one.
pub fn take_steps(edit promises: Map<Text, Promise>, steps: [Step]) -> BadStep? {
  for index, step in steps {
    if take_step(edit promises, step) is some(mistake) { return BadStep { index, mistake } }
  }

  none
}

// Most generated deals have a mistake, and so aren't judged. This cancels an id that's in use
// before it's proposed again, and leaves out each cancellation or trim whose id or slots are wrong.
pub fn without_mistakes(world: World, orders: [Order]) -> List<Order> {
  var promises = Map<Text, Promise>(), mended = List<Order>()
  for order in orders {
    var wanted = promises, steps = List<Step>()
    for step in order.steps() {
      (:propose(id, _) | :cancel(id)) = step else {
        if take_step(edit wanted, step) is none { steps.push(step) }
        continue
      }

      if wanted.swap_remove(id.spelling) is not none { steps.push(:cancel(id)) }
      if step is :propose(_, promise) {
        wanted[id.spelling] = promise
        steps.push(step)
      }
    }

    mended.push(if order is :single(_) and steps is [step] { :single(step) } else { :deal(steps) })
    if first_unsafe_slot(world, wanted) is none { promises = wanted }
  }

  mended
}

fn ask(edit book: Book, order: Order) -> library.Verdict fails BadStep {
  match order {
    :single(:propose(id, promise)) => book.propose(id.spelling, promise.commitment())
    :single(:cancel(id)) => book.cancel(id.spelling)
    :single(:trim(id, span)) => book.trim(id.spelling, span.slots())
    :deal(steps) => book.deal(steps.map(step => match step {
      :propose(id, promise) => library.Step.propose(id.spelling, promise.commitment())
      :cancel(id) => library.Step.cancel(id.spelling)
      :trim(id, span) => library.Step.trim(id.spelling, span.slots())
    }))
  } catch Mistake(mistake) {
    fail BadStep { index: 0, mistake }
  }
}

// Returns the book that the orders leave.
fn expect_agreement(world: World, orders: [Order]) -> Book {
  var book = Book.new(world.battery()), promises = Map<Text, Promise>()
  for order in orders {
    var wanted = promises
    before = book
    if take_steps(edit wanted, order.steps()) is some(expected) {
      _ = ask(edit book, order) catch bad_step {
        expect bad_step == expected and book == before
        continue
      }

      panic("a mistake was let through")
    }

    match ask(edit book, order) {
      :accepted => {
        expect first_unsafe_slot(world, wanted) is none
        promises = wanted
      }
      :refused(refusal) => {
        expect first_unsafe_slot(world, wanted) == refusal.breach.slot
        expect_real(refusal, world, wanted)
        expect book == before
      }
    }

    expect book.commitments
      == Map.of_pairs(promises.map((id, promise) => (id, promise.commitment())))
  }

  book
}

test "the book agrees with trying every pattern of calls" (world: World, orders: List<Order>) {
  _ = expect_agreement(world, orders)
  _ = expect_agreement(world, without_mistakes(world, orders))
}

test "one deal restores a book, in any order" (world: World, orders: List<Order>, seed: u64) {
  book = expect_agreement(world, without_mistakes(world, orders))
  var steps = book.commitments.map((id, commitment) => library.Step.propose(id, commitment))
  var rng = random.new(seed), restored = Book.new(book.battery)
  rng.shuffle(edit steps)
  expect restored.deal(steps) is :accepted
  expect restored == book
}

const cramped = World {
  has_half_hours: false,
  floor: 1,
  spare: 2,
  room: 1,
  max_charge: 2,
  max_discharge: 2,
  going_in: :half,
  coming_out: :quarter,
}

// Between them, two promises can break each limit, by a proposal or by a cancellation.
pub const cramped_worlds = [cramped, World { ..cramped, going_in: :slight }]

// This has room for a firm block and a standby that relies on it, so a trim can break each limit.
pub const roomy = World { ..cramped, spare: 3, room: 3, going_in: :slight, coming_out: :nothing }

pub fn every_span() -> List<Span> {
  var spans = List<Span>()
  for first in 0..slots {
    for last in first..slots { spans.push(Span { first, last }) }
  }

  spans
}

pub fn every_promise() -> List<Promise> {
  var promises = List<Promise>()
  for kind in Kind.all {
    for direction in Direction.all {
      for span in every_span() {
        for megawatts in 0..=3 { promises.push(Promise { kind, direction, span, megawatts }) }
      }
    }
  }

  promises
}

// Generated steps seldom build one promise on another and then cancel the first, so this tries
// every such pair.
test "the book agrees on canceling the first of any two promises" {
  world = each(cramped_worlds)
  promises = every_promise()
  for first in promises {
    for second in promises {
      steps: List<Step> = [:propose(:a, first), :propose(:b, second), :cancel(:a)]
      _ = expect_agreement(world, steps.map(step => Order.single(step)))
    }
  }
}

test "the book agrees on any two promises as one deal, and on amending one to the other" {
  world = each(cramped_worlds)
  promises = every_promise()
  for first in promises {
    for second in promises {
      _ = expect_agreement(world, [
        :deal([:propose(:a, first), :propose(:b, second)]),
        :deal([:cancel(:a), :propose(:a, second)]),
      ])
    }
  }
}

test "the book agrees on any trim of the first of two promises, alone or in their deal" {
  world = each(cramped_worlds[..] + [roomy])
  span = each(every_span())
  promises = every_promise()
  for first in promises {
    for second in promises {
      steps: List<Step> = [:propose(:a, first), :propose(:b, second), :trim(:a, span)]
      _ = expect_agreement(world, [:deal(steps[..2]), :single(steps[2])])
      _ = expect_agreement(world, [:deal(steps)])
    }
  }
}
