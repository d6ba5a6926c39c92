#!/bin/sh
# A copy of a memory would have the same id, so it would take the other's cells for its own.

mkdir -p tmp
cat > tmp/copied_memory.stet <<'END'
import stm

fn main() {
  memory = stm.new_memory()
  first = with stm.Memory = copy memory { stm.Cell.new(5) }
  with stm.Memory = take memory {
    _ = stm.Cell.new(7)
    Console.print("{stm.atomically(tx => tx.read(first))}")
  }
}
END

if stet check tmp/copied_memory.stet 2>&1 | grep -q "can't be copied"; then exit 0; fi
echo "broken: a memory can't be copied" >&2
exit 1
