# What large.sh and large_replan.sh both check. It has no #! line, so it isn't run by itself.

check_rules() { awk -v batches="$1" -f "$(dirname "$0")/timeline_rules.awk" plan "$2"; }

apart_from_slack() { sed 's/^[^ ]* *\(.* move to\)/\1/; s/\(from the cooler\),.*/\1/' "$1" | sort; }

# Usage: check_day COUNT STEP...
# Runs the file named plan, which has COUNT batches. Its timeline has to keep the rules, and to
# have each STEP in it, so that the rules on that step are really tried.
check_day() {
  batches=$1
  shift
  "$PROGRAM" plan > timeline
  check_rules "$batches" timeline
  for step in "$@"; do
    grep -q "$step" timeline || { echo "no line has '$step'"; exit 1; }
  done

  # Slack keeps those rules, and changes only the times of the moves and the proofs after them.
  apart_from_slack timeline > expected
  for slack in 5 1000000; do
    sed "s/^cooler .*/& slack $slack/" plan | "$PROGRAM" - > eased
    check_rules "$batches" eased
    apart_from_slack eased | diff expected -
    if cmp -s timeline eased; then echo "slack $slack moved nothing"; exit 1; fi
  done
}
