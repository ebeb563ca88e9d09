# The other scripts share these.

# Saves what the program prints in the files out and err, and checks its exit code.
expect_exit() {
  expected_code=$1
  shift
  code=0
  "$PROGRAM" "$@" > out 2> err || code=$?
  if [ "$code" != "$expected_code" ]; then
    echo "$*: expected exit code $expected_code, but got $code: $(cat err)"
    exit 1
  fi
}

# The same, but the program is killed after this many seconds of processor time. Unlike the clock's
# time, that depends little on what else is running.
expect_exit_within() (
  ulimit -t "$1"
  shift
  expect_exit "$@"
)

# Checks that the file $1 contains the text $2.
expect_text() {
  grep -qF -- "$2" "$1" || { echo "expected '$2' in $1, but got: $(cat "$1")"; exit 1; }
}
