// The lab's older C module, in legacy/. legacy.c answers the port.
import ./scan { Scan, Trace }

pub port Legacy {
  // Ray tracing is the part of the old module that's kept.
  trace(scan: Scan) readonly -> Trace
}
