// These tests run the real main on a simulated machine, which kills it, cuts its power and fails
// its disk at each file operation.
import server/scenarios { check_all_or_nothing }
import ../main

const drive =
  "scan 5 5\nscan 0 0 # This strands the robot.\nhit 0 0\nmiss 0 0\nmiss 0 0\nmiss 0 0\n"

test "whatever fails, the file has its old scans or its new ones" with scenarios {
  options = each("--scans 1", "--cut")
  scenarios.run(main.main, autostart: false, files: [("a", drive)], () => {
    check_all_or_nothing("--replay a --size 3 --save a {options}")
  })
}
