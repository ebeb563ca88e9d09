// rolling-map [--seed N | --replay FILE] [--scans N] [--size CELLS] [--patched]
//             [--clear-footprint] [--save FILE [--cut]]
import cli
import io
import ./cut { Ending }
import ./drive { Drive }
import ./geometry { Cell, Side, View }
import ./maps { Maps }
import ./passages { may_be_flagged, must_be_flagged }
import ./recording { BadRecording, Recording }
import ./report { Report }
import ./routes { has_room }
import ./saving
import ./scan { Scan }
import ./tally { Verdict }
import ./trial { Settings, Trial }

// Shows a simulated or recorded drive to the old C obstacle grid and to the new wraparound one, and
// compares their maps after each scan.
data Options {
  seed: Int?,               // which building and drive to simulate (default: 1)
  replay: cli.FileOrDash?,  // run this recording instead
  scans: ScanCount?,        // how long to drive (default: 200, or the whole recording)
  size: Side = 37,          // the map's width and height
  patched: Bool,            // stop the old module's rays from clearing what the same scan hits
  clear_footprint: Bool,    // end each scan by clearing the cells under the robot, unless just hit
  save: cli.File?,          // also write the scans that were run, as a recording
  cut: Bool,                // save just the fewest final scans that show what the last one shows
}
  where seed is none or replay is none, "--seed can't be given with --replay",
    save is not none or not cut, "--cut needs --save"

Options is cli.Cli {
  seed as "--seed N",
  replay as "--replay FILE",
  scans as "--scans N",
  size as "--size CELLS",
  save as "--save FILE"
}

fn Options.settings(self) -> Settings {
  Settings { is_patched: @patched, clears_footprint: @clear_footprint }
}

type ScanCount = Int where it >= 1

const default_seed = 1
const default_scans = 200

type Outcome = finished(Verdict) | bad_recording | failed_write

table exit_code(outcome: Outcome) -> u8 {
  :finished(:agree)         => 0
  :finished(:differ)        => 1
  :bad_recording            => 2  // cli.report gives this for a wrong option too.
  :finished(:block_a_route) => 3
  :failed_write             => 101  // This is what the runtime gives for lost output.
}

spec fn are_as_asked(settings: Settings, options: Options) -> Bool {
  settings.is_patched == options.patched and settings.clears_footprint == options.clear_footprint
}

spec fn were_always_the_same() -> Bool {
  every Trial.feed(_, _) returned maps { maps.old_map == maps.new_map }
}

spec fn one_must_be_flagged() -> Bool {
  any Trial.feed(_, _) returned maps { must_be_flagged(maps) }
}

spec fn one_may_be_flagged() -> Bool {
  any Trial.feed(_, _) returned maps { may_be_flagged(maps) }
}

spec fn one_stranded_the_robot() -> Bool {
  any Trial.feed(_, scan) returned maps {
    has_room(maps.old_map, scan.robot) != has_room(maps.new_map, scan.robot)
  }
}

spec fn found_bad_recording() -> Bool { Recording.open failed _ or Recording.next_scan failed _ }

spec fn a_save_failed() -> Bool { saving.check_can_save failed _ or saving.save_each failed _ }

// Where the scans come from.
type Source = simulated(Drive) | replayed(Recording)

fn Source.open(options: Options) -> Source {
  match options.replay {
    some(file) => :replayed(Recording.open(file.path()))
    none => :simulated(Drive.new(options.seed else default_seed))
  }
}

fn Source.next_scan(edit self) -> Scan? {
  match edit self {
    :simulated(drive) => drive.next_scan()
    :replayed(recording) => recording.next_scan()
  }
}

// Runs the drive, and prints all of its report but the summary. `keep` gets each scan that's run,
// with the maps after it.
fn drive_and_print<E>(options: Options, keep: fn(Scan, Maps) fails E) -> Report {
  // The verdict tells the truth about the maps after every scan.
  claim if succeeds {
    (result.verdict() == :agree) == were_always_the_same()
      and (not one_must_be_flagged() or result.verdict() == :block_a_route)
      and (not one_stranded_the_robot() or result.verdict() == :block_a_route)
      and (result.verdict() != :block_a_route or one_may_be_flagged() or one_stranded_the_robot())
  }

  // The drive is the one that was asked for.
  claim if succeeds and options.replay is none { Trial.feed.calls.size == (options.scans else 200) }
  claim before Drive.new(seed) { seed == (options.seed else 1) }
  claim before Trial.new(view, settings) {
    view.side == options.size and are_as_asked(settings, options)
  }

  claim Drive.new.calls.size <= 1 and Trial.new.calls.size <= 1
  claim before Trial.feed(_, scan) {
    if options.replay is none {
      last Drive.next_scan returned latest and latest == scan
    } else {
      last Recording.next_scan returned latest and latest == scan
    }
  }

  // A recording is run to its end or to --scans, with no scan skipped and no error passed over.
  claim if succeeds and options.replay is not none {
    has_ended = last Recording.next_scan returned none
    Recording.next_scan.calls.size == Trial.feed.calls.size + (if has_ended { 1 } else { 0 })
      and Trial.feed.calls.size <= (options.scans else Trial.feed.calls.size)
      and (has_ended or Trial.feed.calls.size == options.scans)
  }

  claim not found_bad_recording() or fails BadRecording

  limit = if options.replay is none { options.scans else default_scans } else { options.scans }
  var source = Source.open(options), report = Report.new(), done = 0
  var trial =
    Trial.new(View { center: Cell { x: 0, y: 0 }, side: options.size }, options.settings())
  while done != limit {
    invariant (source is :simulated(_)) == (options.replay is none)
    invariant Trial.feed.calls.size == done and done <= (limit else done)
    invariant if options.replay is not none { Recording.next_scan.calls.size == done }
    invariant (report.verdict() == :agree) == were_always_the_same()

    scan = source.next_scan() else break
    maps = trial.feed(scan)
    for paragraph in report.add(maps) { Console.print("{paragraph}\n") }
    keep(scan, maps)
    done += 1
  }

  report
}

fn run_without_saving(options: Options) -> Verdict {
  report = drive_and_print(options, (_, _) => {})
  Console.print(report.summary())
  report.verdict()
}

// Saves the scans as they're run, so a write that fails stops the drive.
fn run_and_save(options: Options, path: Path) -> Verdict {
  claim not found_bad_recording() or fails BadRecording
  claim succeeds == (io.save_with never failed)

  var report = Report.new()
  saving.save_each(path, save => { report = drive_and_print(options, (scan, _) => save(scan)) })

  Console.print(report.summary())
  report.verdict()
}

// Leaves the file alone unless there's a cut.
fn run_and_cut(options: Options, path: Path) -> Verdict {
  saving.check_can_save(path)
  var ending = Ending.new()
  report = drive_and_print(options, (scan, maps) => ending.add(scan, maps))
  Console.print(report.summary())

  cut = ending.cut(options.settings())
  if cut is :found(_, scans) { saving.save_all(path, scans) }
  Console.print(cut.describe())
  report.verdict()
}

// Does all that the options ask for, and prints the whole report.
fn run(options: Options) -> Verdict {
  // A bad recording gets no summary, and no cut is saved from it.
  claim not found_bad_recording() or fails BadRecording
  claim before Report.summary(_) { not found_bad_recording() }
  claim before saving.save_all(_, saved) {
    not found_bad_recording() and last Ending.cut returned :found(_, scans) and scans == saved
  }

  claim before Ending.cut(_, settings) { are_as_asked(settings, options) }

  match options.save {
    none => run_without_saving(options)
    some(file) if options.cut => run_and_cut(options, file.path())
    some(file) => run_and_save(options, file.path())
  }
}

fn main() -> u8 {
  // It only gives a verdict once all that it printed or saved has been written.
  claim if Trial.feed called and not found_bad_recording() {
    (result != 101) == (Stdout.flush returned :done and not a_save_failed())
  }

  claim before Console.print(_) { Stdout.flush never called }

  // It runs the drive that was asked for, once, and exits with that drive's verdict.
  claim drive_and_print.calls.size <= 1
  claim after cli.read<Options>(_, _, _, _, _) returned _ {
    drive_and_print called or a_save_failed()
  }

  claim before drive_and_print(options, _) {
    any cli.read<Options>(_, _, _, _, _) returned asked { asked == options }
  }

  claim not Trial.feed called
    or drive_and_print returned _
    or result == 101
    or found_bad_recording()
  claim every drive_and_print(_, _) returned report {
    result == 101
      or result == match report.verdict() {
        :agree => 0
        :differ => 1
        :block_a_route => 3
      }
  }

  // A bad recording gets no verdict.
  claim if found_bad_recording() { result == 2 }

  options = cli.read<Options>("rolling-map") catch e { return cli.report(e) }
  verdict = run(options) catch e {
    return match e {
      BadRecording(problem) => io.report(exit_code(:bad_recording), "rolling-map: {problem}")
      io.Error(error) =>
        io.report(exit_code(:failed_write), "rolling-map: can't save the recording: {error}")
    }
  }

  // The runtime would only report this if the exit code were 0.
  if Stdout.flush() is :failed(reason) {
    return io.report(exit_code(:failed_write), "rolling-map: output was lost: {reason}")
  }

  exit_code(:finished(verdict))
}
