// Drags an object across simulated displays. It draws what the processor does around a miss, and
// compares waking just in time with the usual way, which is to start right after each refresh.
import framesched { Report, Scheduler }
import ../display { Panel }
import ../machine { Machine, Workload }

const us = 1000
const ms = 1000 * us
const second = 1000 * ms

// Input, drawing and composing.
const letters = "iDc"

const drag = [
  Workload { least: 400 * us, spread: 100 * us },
  Workload { least: 2500 * us, spread: 1000 * us },
  Workload { least: 800 * us, spread: 200 * us },
]

const noisy = Panel { period: 16_683_350, noise: 200 * us, report_delay: 30 * us }

// The columns in a row of the timeline.
const width = 64

// The scheduler is told 60 Hz whatever the display does, and gets 100 refreshes to settle.
fn warm_machine(panel: Panel, workloads: [Workload], margin: Int = 200 * us) -> Machine {
  var machine = Machine(Scheduler(workloads.size, second / 60, margin), panel, workloads)
  machine.preempt_delay = 50 * us
  machine.run(100, _ => {})
  _ = machine.scheduler.take_report()
  machine
}

fn in_ms(span: Int?) -> Text {
  if span is some(ns) { "{(F64(ns) / 1e6).to_fixed(1)} ms" } else { "-" }
}

// Prints a row for each refresh. `running` has the letter of a task that's carried over.
fn print_rows(edit machine: Machine, edit running: u8, refreshes: Size) {
  for _ in 0..refreshes {
    start = machine.now
    period = machine.display.panel.period
    var row = [running; width], outcome: Text = "missed"
    machine.run(1, event => match event {
      :woke(now, wakeup) => {
        running = letters[wakeup.stage]
        row[min((now - start) * width / period, width)..].fill(running)
      }
      :finished(now, _) => {
        running = '.'
        row[min(((now - start) * width).ceil_div(period), width)..].fill(running)
      }
      :refreshed(_, shown) => if shown is some(frame) {
        outcome = "frame {frame.number}, {in_ms(frame.shown_at - frame.input_at)}"
      }
    })

    Console.print("|{row.utf8_lossy()}| {outcome}")
  }
}

fn print_timeline() {
  Console.print("One row for each refresh: . background, i input, D drawing, c composing\n")
  var machine = warm_machine(noisy, drag), running: u8 = '.'
  print_rows(edit machine, edit running, 3)
  machine.workloads[1].least += 5 * ms
  print_rows(edit machine, edit running, 1)
  machine.workloads[1] = drag[1]
  print_rows(edit machine, edit running, 20)
}

fn measure(panel: Panel, workloads: [Workload], margin: Int) -> Report {
  var machine = warm_machine(panel, workloads, margin)
  machine.run(10_000, _ => {})
  machine.scheduler.report
}

fn print_comparison(name: Str, panel: Panel, workloads: [Workload]) {
  var line = name.pad_end(24)

  // A margin of a whole second leaves nothing to wait for, so the chain starts at each refresh.
  for margin in [200 * us, second] {
    report = measure(panel, workloads, margin)
    line += in_ms(report.mean_delay()).pad_start(12) + "{report.missed}".pad_start(8)
  }

  Console.print(line)
}

fn main() {
  print_timeline()

  Console.print("\n10,000 refreshes                just in time    from the refresh")
  Console.print("                          mean delay  missed  mean delay  missed")
  print_comparison("59.94 Hz", noisy, drag)
  print_comparison("144 Hz", Panel { ..noisy, period: second / 144 }, drag)
  print_comparison("1 ms of stamp noise", Panel { ..noisy, noise: ms }, drag)
  print_comparison("2% of stamps stray", Panel { ..noisy, strays: 20 }, drag)
  print_comparison("1% of draws 5 ms longer", noisy, [
    drag[0],
    Workload { ..drag[1], spike: 5 * ms, spikes: 10 },
    drag[2],
  ])
  print_comparison("20 ms of drawing", noisy, [drag[0], Workload { least: 20 * ms }, drag[2]])
}
