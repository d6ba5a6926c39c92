#!/bin/bash
# Usage: bench/compare.sh REVISION [LOOP...]
#
# Prints the instructions that each loop runs with that commit of the package, and with the files as
# they are. bench/count.sh says how to name a loop, which may be a program of your own. With none,
# it compares several shapes of the bank, and each kind of block.

set -euo pipefail
(($# > 0)) || { echo "usage: $0 REVISION [LOOP...]" >&2; exit 2; }
revision=$1 count=$(dirname "$0")/count.sh
shift
(($# > 0)) || set -- bank+short{,+no_fourth,+one_span,+no_audit,+fourth_in_session,+rare_read} \
  blocks:{one_read,no_session,failure,transfer,scan,long_write,turn} \
  blocks:{queue,set,record,linked_queue,record_count}

printf '%-32s %12s %12s %8s\n' "millions of instructions" "$revision" now change
for loop in "$@"; do
  before=$("$count" "$revision" "$loop")
  now=$("$count" . "$loop")
  awk -v loop="$loop" -v before="${before%% *}" -v now="${now%% *}" 'BEGIN {
    printf "%-32s %12.1f %12.1f %+7.1f%%\n", loop, before / 1e6, now / 1e6, 100 * (now / before - 1)
  }'
done
