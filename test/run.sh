#!/bin/sh
# Tests the output and exit codes of the built program, $PROGRAM. It runs in an empty folder.
set -eu

# Runs a command, saves what it prints in the files out and err, and checks its exit code.
expect_exit() {
  expected_code=$1
  shift
  code=0
  "$@" > out 2> err || code=$?
  if [ "$code" != "$expected_code" ]; then
    echo "$*: expected exit code $expected_code, but got $code: $(cat err)"
    exit 1
  fi
}

expect_text() {
  grep -qF -- "$2" "$1" || { echo "expected '$2' in $1, but got: $(cat "$1")"; exit 1; }
}

cat > plan <<'END'
deck top at 230
carts 1
dough rye proof 60 tolerance 10 bake 40 at 230
batch a of rye mix 04:00
END
cat > expected <<'END'
04:00  a  mix rye
05:00  a  load deck top (230°) with cart 1, proofed 60 min
05:40  a  unload deck top, release cart 1
05:40  a  done

1 batch done by 05:40: 0 cooled, 0 pushed back.
END
expect_exit 0 "$PROGRAM" plan
diff expected out

expect_exit 0 "$PROGRAM" - --out posted --minute 2ms < plan
diff expected posted
diff expected out

expect_exit 2 "$PROGRAM" - --out plan < plan
expect_text err 'would overwrite a plan'

ln -s loop loop
expect_exit 3 "$PROGRAM" plan --out loop
expect_text err "couldn't write the timeline"

expect_exit 2 "$PROGRAM" missing
expect_text err 'no such file or folder'

expect_exit 0 "$PROGRAM" --help
expect_text out usage
