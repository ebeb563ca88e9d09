// rolling-map [--seed N] [--scans N] [--size CELLS] [--patched]
import cli
import io
import ./drive { Drive }
import ./geometry { Cell, Side, View }
import ./passages { may_be_flagged, must_be_flagged }
import ./report { Report }
import ./routes { has_room }
import ./trial { Trial }

// Shows a simulated drive to the old C obstacle grid and to the new wraparound one, and compares
// their maps after each scan.
data Options {
  seed: Int = 1,           // which building and drive to simulate
  scans: ScanCount = 200,  // how long to drive
  size: Side = 37,         // the map's width and height
  patched: Bool,           // stop the old module's rays from clearing what the same scan hits
}

Options is cli.Cli {
  seed as "--seed N", scans as "--scans N", size as "--size CELLS"
}

type ScanCount = Int where it >= 1

// This is the exit code that the runtime gives for lost output.
const lost_output: u8 = 101

spec fn were_always_the_same() -> Bool {
  every Trial.feed(_, _) returned maps { maps.old_map == maps.new_map }
}

spec fn one_must_be_flagged() -> Bool {
  any Trial.feed(_, _) returned maps { must_be_flagged(maps) }
}

spec fn one_may_be_flagged() -> Bool {
  any Trial.feed(_, _) returned maps { may_be_flagged(maps) }
}

spec fn one_stranded_the_robot() -> Bool {
  any Trial.feed(_, scan) returned maps {
    has_room(maps.old_map, scan.robot) != has_room(maps.new_map, scan.robot)
  }
}

fn main() -> u8 {
  // It only gives a verdict once all that it printed has been written.
  claim if Trial.feed called { (result != lost_output) == Stdout.flush returned :done }
  claim before Console.print(_) { Stdout.flush never called }

  // The verdict tells the truth about the maps after every scan.
  claim if Trial.feed called and result != lost_output {
    (result == 0 or result == 1 or result == 3)
      and (result == 0) == were_always_the_same()
      and (not one_must_be_flagged() or result == 3)
      and (not one_stranded_the_robot() or result == 3)
      and (result != 3 or one_may_be_flagged() or one_stranded_the_robot())
  }

  // The drive is the one that was asked for.
  claim every cli.read<Options>(_, _, _, _, _) returned options {
    Trial.feed.calls.size == options.scans
  }

  claim before Drive.new(seed) {
    any cli.read<Options>(_, _, _, _, _) returned options { seed == options.seed }
  }

  claim before Trial.new(view, is_patched) {
    any cli.read<Options>(_, _, _, _, _) returned options {
      view.side == options.size and is_patched == options.patched
    }
  }

  claim Drive.new.calls.size <= 1 and Trial.new.calls.size <= 1
  claim before Trial.feed(_, scan) { last Drive.next_scan returned latest and latest == scan }

  options = cli.read<Options>("rolling-map") catch e { return cli.report(e) }
  var drive = Drive.new(options.seed), report = Report.new()
  var trial = Trial.new(View { center: Cell { x: 0, y: 0 }, side: options.size }, options.patched)
  for done in 0..options.scans {
    invariant Trial.feed.calls.size == done
    invariant (report.verdict() == :agree) == were_always_the_same()

    maps = trial.feed(drive.next_scan())
    for paragraph in report.add(maps) { Console.print("{paragraph}\n") }
  }

  Console.print(report.summary())

  // The runtime would only report this if the exit code were 0.
  if Stdout.flush() is :failed(reason) {
    return io.report(lost_output, "rolling-map: output was lost: {reason}")
  }

  report.verdict().exit_code
}
