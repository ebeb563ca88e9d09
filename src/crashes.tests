// These tests run the real main on a simulated machine, which kills it, cuts its power and fails
// its disk at each file operation.
import server/scenarios { check_all_or_nothing }
import ./main

test "whatever fails, the file has its old scans or its new ones" with scenarios {
  scenarios.run(
    main.main,
    autostart: false,
    files: [("a", "scan 0 0 # one\nscan 1 0 # two\n")],
    () => { check_all_or_nothing("--replay a --scans 1 --save a") },
  )
}
