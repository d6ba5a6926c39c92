#!/bin/bash
# A transaction shouldn't slow the code around it. So adding one that runs just once, to each of
# several shapes of a caller's loop, leaves its count of instructions all but unchanged.

if ! command -v valgrind > /dev/null; then
  echo "it needs valgrind" > "$SKIP_FILE"
  exit 0
fi

check() {
  read -r plain _ < <(nice bench/count.sh . "$1") || return 1
  read -r longer _ < <(nice bench/count.sh . "$1+rare_read") || return 1
  if ((100 * longer > 103 * plain)); then
    echo "broken: one rare transaction takes $1 from $plain instructions to $longer" >&2
    return 1
  fi
}

# With the added one, these have three or four transactions.
checks=()
for loop in bank+short{+no_fourth{,+rare_read},{,+no_audit}{,+fourth_in_session}}; do
  check "$loop" & checks+=($!)
done

status=0
for id in "${checks[@]}"; do wait "$id" || status=1; done
exit $status
