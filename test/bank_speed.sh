#!/bin/bash
# A user's bank runs at most 2% more instructions than they counted at commit 2464297.

if ! command -v valgrind > /dev/null || ! grep -qs avx2 /proc/cpuinfo; then
  echo "it needs valgrind, and its counts are for x86-64 with AVX2" > "$SKIP_FILE"
  exit 0
fi

# Takes a loop, and the millions of instructions that it ran then, unless those vary by the run.
check() {
  read -r count output < <(nice bench/count.sh . "$1")
  if [[ $output != *": true,"* ]]; then
    echo "broken: $1 makes and loses no money" >&2
    return 1
  elif [[ $2 ]] && ((count > $2 * 1020000)); then
    echo "broken: $1 runs $((count / 1000000)) million instructions, over 2% more than $2" >&2
    return 1
  fi
}

checks=()
check bank 2244 & checks+=($!)
check bank+no_fourth 2010 & checks+=($!)
check bank+one_span 2233 & checks+=($!)
check bank+no_audit 2212 & checks+=($!)
check bank+fourth_in_session 2224 & checks+=($!)
check bank+short:4 & checks+=($!)

status=0
for id in "${checks[@]}"; do wait "$id" || status=1; done
exit $status
