# The check that run.sh and dpkg.sh share.

# Runs the program, and compares its exit code with $1 and its report with standard input.
expect_report() {
  expected_code=$1
  shift
  cat > expected
  code=0
  "$PROGRAM" "$@" > out 2> err || code=$?
  diff expected out
  [ "$code" = "$expected_code" ] || { echo "$*: exit code $code: $(cat err)"; exit 1; }
}
