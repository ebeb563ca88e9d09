// Saves scans as a recording. The file is only replaced once all of them have been written.
import io
import ./recording
import ./scan { Scan }

// Saves each scan that `produce` passes on, without holding them all. If that fails, so does this.
pub fn save_each<E>(path: Path, produce: fn(fn(Scan) fails io.Error) fails E | io.Error) {
  claim succeeds == (io.save_with never failed)

  io.save_with(path, add => produce(scan => add(recording.text_of(scan))))
}

pub fn save_all(path: Path, scans: [Scan]) {
  claim succeeds == (io.save_with never failed)

  save_each(path, save => for scan in scans { save(scan) })
}

type Abandoned {}

// Fails as a save would at its start. It starts one and abandons it, which leaves the file alone.
pub fn check_can_save(path: Path) {
  io.save_with(path, _ => fail Abandoned {}) catch Abandoned(_) {}
}
