// rolling-map [--seed N] [--scans N] [--size CELLS] [--patched]
import cli
import ./drive { Drive }
import ./geometry { Cell, Side, View }
import ./report { Report }
import ./trial { Trial }

// Shows a simulated drive to the old C obstacle grid and to the new wraparound one, and compares
// their maps after each scan.
data Options {
  seed: Int = 1,           // which building and drive to simulate
  scans: ScanCount = 200,  // how long to drive
  size: Side = 37,         // the map's width and height
  patched: Bool,           // stop the old module's rays from clearing what the same scan hits
}

Options is cli.Cli {
  seed as "--seed N", scans as "--scans N", size as "--size CELLS"
}

type ScanCount = Int where it >= 1

fn main() -> u8 {
  options = cli.read<Options>("rolling-map") catch e { return cli.report(e) }
  var drive = Drive.new(options.seed), report = Report.new()
  var trial = Trial.new(View { center: Cell { x: 0, y: 0 }, side: options.size }, options.patched)
  for _ in 0..options.scans {
    maps = trial.feed(drive.next_scan())
    for paragraph in report.add(maps) { Console.print("{paragraph}\n") }
  }

  Console.print(report.summary())
  report.verdict().exit_code
}
