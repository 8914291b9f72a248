// Runs the sample press with storm masking and then without, and reports how long everything
// waited, and whether the bottom halves finished in time.

import cli
import irq { Responses, StormPolicy, Waits }
import unicode
import ./press { Fault, Part, Press, Task }

// Simulates a newspaper press whose paper-break sensor fails for the middle half of its run.
data Options {
  time: RunLength = 5m,   // how much simulated time to run for
  fault: Fault = :stuck,  // how the sensor behaves
}

type RunLength = Duration where it > 0s, "has to be more than 0s"

Options is cli.Cli { time as "--time", fault as "--fault" }

fn micros(time: Duration) -> Text { time.micros().with_commas() }

fn waits_row(title: Str, line: Str, waits: Waits) -> List<Text> {
  counts = [waits.requests, waits.served, waits.merged].map(count => count.with_commas())
  [title, line] + counts + [waits.mean.map(mean => micros(mean)) else "-", micros(waits.longest)]
}

fn responses_table(press: Press) -> Text {
  var rows: List<List<Text>> = [["", "priority", "deadline us", "longest response us", "late runs"]]
  for task in Task.all {
    Responses { longest, late, .. } = press.responses(task)
    rows.push([
      task.title,
      "{task.priority}",
      micros(task.deadline),
      micros(longest),
      late.with_commas(),
    ])
  }

  unicode.format_table(rows, [:left, :right, :right, :right, :right]).trim_end()
}

fn print_report(heading: Str, press: Press) {
  var rows: List<List<Text>> = [
    ["", "line", "requests", "served", "merged", "mean us", "longest us"],
  ]
  for part in Part.all {
    rows.push(waits_row(part.title, "{part.line}", press.waits(part)))
  }

  for task in Task.all {
    rows.push(waits_row(task.title, "-", press.task_waits(task)))
  }

  lines = press.line_reports()
  interrupts = lines.sum(line => line.interrupts).with_commas()
  polls = lines.sum(line => line.polls).with_commas()
  storms = lines.sum(line => line.storms).with_commas()
  folded = press.waits(:counter).requests.with_commas()

  Console.print("{heading}: interrupts {interrupts}, storms {storms}, polls {polls}")
  Console.print(
    unicode.format_table(rows, [:left, :right, :right, :right, :right, :right, :right]).trim_end()
  )
  Console.print(responses_table(press))
  Console.print("Counted {press.copies_counted().with_commas()} of {folded} copies.")
}

fn run(options: Options, storm: StormPolicy?) -> Press {
  var press = Press.new(options.time, options.fault, storm)
  run_without_allocating(edit press)
  press
}

// This covers the dispatcher and every driver. It has to be here and not in press.stet, because
// only a whole program shows which handlers can be stored.
fn run_without_allocating(edit press: Press) {
  claim never allocates

  press.run()
}

fn main() -> u8 {
  options = cli.read<Options>("press") catch e { return cli.report(e) }
  print_report("With storm masking", run(options, StormPolicy {}))
  Console.print("")
  print_report("Without it", run(options, none))
  0
}
