#!/bin/bash
# Usage: bench/count.sh REVISION LOOP
#
# Builds a loop in a project of its own, as a user would, and runs it under valgrind. Prints how
# many instructions the process ran, followed by its output.
#
# REVISION is the commit of this package to build with, or . for the files as they are.
# LOOP is PROGRAM[+EDIT...][:ARGUMENT], such as bank+no_audit or ../mine/src/main.stet:4.
# PROGRAM is a name in bench/loops, or the path of a one-file program. ARGUMENT is 1 by default.

set -euo pipefail
[[ $# == 2 && $2 =~ ^([^+:]+)([^:]*):?(.*)$ ]] || { echo "usage: $0 REVISION LOOP" >&2; exit 2; }
revision=$1 program=${BASH_REMATCH[1]} edits=${BASH_REMATCH[2]} argument=${BASH_REMATCH[3]:-1}

# Prints the sed script for one edit of the bank.
script_for() {
  case $1 in
    short) echo 's/2_000_000/200_000/' ;;
    no_audit) echo '/n % 100_000/,+1d; s/} else if/if/' ;;
    no_fourth) echo '/n % 4/,+1d' ;;
    fourth_in_session) echo 's/+= stm.atomically/+= session.atomically/' ;;
    one_span) echo 's/span = .*/span = 10_000/' ;;
    rare_read) echo '/kind = /a\      if n == 7 { _ = session.atomically(tx => tx.read(a)) }' ;;
    *) echo "no edit is named $1" >&2; exit 2 ;;
  esac
}

root=$(cd "$(dirname "$0")/.." && pwd)
work=$(mktemp -d)
trap 'rm -rf "$work"' EXIT
mkdir -p "$work/package" "$work/user/src"

package=$root
if [[ $revision != . ]]; then
  package=$work/package
  git -C "$root" archive "$revision" | tar -x -C "$package"
fi

[[ $program == *.stet ]] || program=$root/bench/loops/$program.stet
source=$(sed 's|^import stm|import scope/stm|' "$program")
for edit in ${edits//+/ }; do
  script=$(script_for "$edit")
  edited=$(sed "$script" <<<"$source")
  [[ $edited != "$source" ]] || { echo "the edit $edit changes nothing" >&2; exit 2; }
  source=$edited
done

cd "$work/user"
echo "$source" > src/main.stet
head -1 "$root/package.stet" > package.stet

# This exits with 3 to ask for the grant.
stet add "$package" scope/stm > ../log 2>&1 || [[ $? == 3 ]] || { cat ../log >&2; exit 1; }
echo "  may use tasks" >> package.stet
stet build -o ../loop > ../log 2>&1 || { cat ../log >&2; exit 1; }

cd ..
valgrind --tool=cachegrind --cache-sim=no --cachegrind-out-file=counts ./loop "$argument" \
  > output 2> log || { cat log >&2; exit 1; }
echo "$(sed -n 's/^summary: //p' counts) $(cat output)"
