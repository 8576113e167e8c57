// The command, which runs a file of requests through a new book and prints each verdict.

must only panic explicitly

import cli
import io
import json
import system
import ./battery { Battery }
import ./book { Book }
import ./report
import ./requests { BadLine, NotUtf8, Order }

// Accepts or refuses a grid battery's commitments. BATTERY is a JSON file of its limits. Each line
// of REQUESTS, or of standard input, is `propose ID firm|standby charge|discharge SLOT MW`,
// `cancel ID` or `trim ID SLOT`, which keeps just those slots. SLOT may be a block, FIRST-LAST. The
// requests between the lines `deal NAME` and `end` are accepted or refused together.
// Don't trim or cancel slots that ran, since they then count as never sold, and their energy could
// be sold twice. Record a called standby by one deal that trims it and proposes what ran as firm.
data Options { battery: cli.File, requests: cli.File? }

Options is cli.Cli { battery as "BATTERY", requests as "REQUESTS" }

fn main() -> u8 {
  // A script can tell from the exit code when output was lost, or no verdict was reached.
  claim (result == 3) == (print_verdicts failed _ or print_help failed _)
  claim if result == 2 { print_verdicts never called }

  // Success is only reported once the output is known to have been written, whatever it was.
  claim if result <= 1 { io.with_stdout returned _ and io.with_stdout never failed }
  claim Exit.quit never called

  options = cli.read<Options>("envelope", prints_help: false) catch stop {
    if stop.reason != :help { return cli.report(stop) }
    print_help(stop.help) catch e { return lost_output(e) }
    return 0
  }

  battery_json = io.read(options.battery.path()) catch e { return bad_input("{e}") }
  battery = json.decode_strict<Battery>(battery_json) catch e { return bad_input("battery: {e}") }
  input = io.reader_or_stdin(options.requests?.path()).read_all() catch e {
    return bad_input("{e}")
  }

  // Every line is read first, since skipping a garbled one could change the verdicts after it.
  batch = requests.parse(input) catch e {
    return match e {
      NotUtf8(_) => bad_input("the requests aren't UTF-8")
      BadLine(bad) => bad_input("line {bad.line_number}: {bad.problem.message()}")
    }
  }

  has_mistake = print_verdicts(battery, batch) catch e { return lost_output(e) }
  if has_mistake { 1 } else { 0 }
}

// The cli library could print this, but wouldn't say if it was lost.
fn print_help(lines: [LogLine]) {
  claim fails == (io.with_stdout failed _)

  io.with_stdout(print => for line in lines { print("{line}\n") })
}

// Returns true if any request was a mistake.
fn print_verdicts(battery: Battery, batch: [Order]) -> Bool {
  claim fails == (io.with_stdout failed _)

  // No request or deal is passed over.
  claim if succeeds {
    Book.take_step.calls.size + Book.deal.calls.size == batch.size
  }

  var book = Book.new(battery), has_mistake = false
  io.with_stdout(
    print => for order in batch {
      verdict = match order {
        :single(request) => book.take_step(request.step) catch mistake {
          has_mistake = true
          print(report.mistake_text(order, mistake))
          continue
        }
        :deal(deal) => book.deal(deal.steps) catch bad_step {
          has_mistake = true
          print(report.bad_step_text(deal, bad_step))
          continue
        }
      }

      print(report.verdict_text(order, verdict, battery))
    }
  )

  has_mistake
}

fn bad_input(message: Str) -> u8 { io.report(2, "envelope: {system.unquoted_line(message)}") }

fn lost_output(error: io.Error) -> u8 {
  io.report(3, "envelope: the output is incomplete: {error}")
}
