// The hash table that holds a sorted set's nodes. It uses linear probing, and a node is referred to
// by its name, since a removal can move the nodes after it.

import ./stm { Abort, Cell, Cells, Memory, Tx }

// A place has these four cells, which are all 0 while it's free.
pub const name_field = 0
pub const bits_field = 1
pub const left_field = 2
pub const right_field = 3
const field_count = 4

pub const no_node = 0

// The places form a grid, whose rows are groups of cells. Neighboring names go in one row, so close
// keys use few rows, and the others take no memory. A probe goes down a column, and then the next.
const columns = 32

pub type NodeTable { rows: Size, seed: u64, cells: Cells }

// At least a third of the places stay free, which keeps probes short and makes each one end.
pub fn NodeTable.new(max_nodes: Size, seed: u64) -> NodeTable uses Memory {
  rows = (max_nodes + max_nodes / 2) / columns + 1
  NodeTable {
    rows,
    seed,
    cells: Cells.grouped(rows * columns * field_count, columns * field_count),
  }
}

pub inline fn NodeTable.field(self, place: Int, field: Int) -> Cell {
  @cells.at(place * field_count + field)
}

// Returns the place that has this name, or else the free one where it belongs.
pub fn NodeTable.place_of(self, edit tx: Tx, name: Int) -> Int fails Abort uses Memory {
  var place = @home_of(name)
  loop {
    found = @name_at(edit tx, place)
    if found == name or found == no_node { return place }
    place = @after(place)
  }
}

// Frees a place, and moves up each later node whose probe would otherwise stop at the gap.
pub fn NodeTable.remove(self, edit tx: Tx, place: Int) fails Abort uses Memory {
  var gap = place, next = @after(place)
  loop {
    name = @name_at(edit tx, next)
    if name == no_node { break }
    if @distance(@home_of(name), next) >= @distance(gap, next) {
      for field in 0..field_count { tx.write(@field(gap, field), tx.read(@field(next, field))) }
      gap = next
    }

    next = @after(next)
  }

  for field in 0..field_count { tx.write(@field(gap, field), 0) }
}

// This is SplitMix64's mixing step. Each part of it can be undone, so no two numbers have the same
// hash, which the treap relies on.
pub fn NodeTable.hash(self, number: Int) -> u64 {
  var bits = u64.wrap(number) ^ @seed
  bits = (bits ^ (bits >> 30)) *% 0xBF58476D1CE4E5B9
  bits = (bits ^ (bits >> 27)) *% 0x94D049BB133111EB
  bits ^ (bits >> 31)
}

inline fn NodeTable.name_at(self, edit tx: Tx, place: Int) -> Int fails Abort {
  tx.read_ahead(@field(place, name_field), field_count - 1)
}

inline fn NodeTable.home_of(self, name: Int) -> Int {
  hash = @hash(name / columns)
  Int(hash.mul_high(u64(@rows))) * columns + Int((u64.wrap(name) +% hash) % columns)
}

fn NodeTable.after(self, place: Int) -> Int {
  if place + columns < @rows * columns { place + columns } else { (place + 1) % columns }
}

// Returns how many steps a probe takes from one place to another.
fn NodeTable.distance(self, from: Int, to: Int) -> Int {
  steps = (to % columns - from % columns) * @rows + to / columns - from / columns
  if steps < 0 { steps + @rows * columns } else { steps }
}
