// A sorted set of Ints, as an example of a linked structure that's built on `stm`. It has no locks
// of its own, and any of its operations can be part of a larger transaction.

pub module

import ./stm { Abort, Cell, Cells, Memory, Tx }
import ./node_table { NodeTable, bits_field, left_field, name_field, no_node, right_field }

// Each node has a bit for each of 64 neighboring keys, and is named after them. A hash table finds
// a node by its name, which is all that most operations need. To keep them in order, the nodes also
// form a treap: a search tree in which each name's hash is above those of the names below it. Its
// shape depends only on its names, and a change seldom writes near the root.
//
// Copies of a SortedSet refer to the same keys.
pub type SortedSet {
  pub readonly capacity: Size,
  nodes: NodeTable,
  root: Cell,

  // The capacity is split into shares, and these say how much of each is taken. If there were only
  // one count, any two changes would conflict.
  taken: Cells,
}

// The set already has `capacity` keys.
pub data Full { capacity: Int }

const share_count = 32

// Returns an empty set. If an adversary chooses the keys, pass a random `seed`, or they can choose
// ones that make every operation slow.
pub fn SortedSet.new(capacity: Size, seed: u64 = 0) -> SortedSet uses Memory {
  SortedSet {
    capacity,
    nodes: NodeTable.new(capacity, seed),
    root: Cell.new(no_node),
    taken: Cells.grouped(share_count, 1),
  }
}

pub fn SortedSet.has(self, edit tx: Tx, key: Int) -> Bool fails Abort uses Memory {
  node = @nodes.place_of(edit tx, name_of(key))
  @bits_of(edit tx, node) & bit_of(key) != 0
}

// Adds a key, and returns false if it was there already. A failure changes nothing.
pub fn SortedSet.insert(self, edit tx: Tx, key: Int) -> Bool fails Full | Abort uses Memory {
  node = @nodes.place_of(edit tx, name_of(key))
  bits = @bits_of(edit tx, node)
  if bits & bit_of(key) != 0 { return false }
  @take_room(edit tx, key)
  tx.write(@nodes.field(node, bits_field), Int.wrap(bits | bit_of(key)))
  if bits == 0 { @link(edit tx, node, name_of(key)) }
  true
}

// Removes a key, and returns false if it wasn't there.
pub fn SortedSet.remove(self, edit tx: Tx, key: Int) -> Bool fails Abort uses Memory {
  node = @nodes.place_of(edit tx, name_of(key))
  bits = @bits_of(edit tx, node)
  if bits & bit_of(key) == 0 { return false }
  if bits == bit_of(key) {
    @unlink(edit tx, node, name_of(key))
    @nodes.remove(edit tx, node)
  } else {
    tx.write(@nodes.field(node, bits_field), Int.wrap(bits ^ bit_of(key)))
  }

  share = @taken.at(home_share(key))
  tx.write(share, tx.read(share) - 1)
  true
}

// Returns the smallest key that's at least `low`, if there is one.
pub fn SortedSet.first_from(self, edit tx: Tx, low: Int) -> Int? fails Abort uses Memory {
  low_name = name_of(low)
  near_bits = @bits_of(edit tx, @nodes.place_of(edit tx, low_name)) & ~(bit_of(low) - 1)
  if near_bits != 0 { return lowest_key(low_name, near_bits) }
  @first_after(edit tx, low_name)
}

// Removes and returns the smallest key. It retries while the set is empty.
pub fn SortedSet.take_first(self, edit tx: Tx) -> Int fails Abort uses Memory {
  key = @first_after(edit tx, no_node) else tx.retry()
  _ = @remove(edit tx, key)
  key
}

// Returns all of the keys, from the smallest up.
pub fn SortedSet.keys(self, edit tx: Tx) -> List<Int> fails Abort uses Memory {
  var keys = List<Int>(), unlisted = List<(Int, u64, Int)>()
  var name = tx.read(@root)
  loop {
    while name != no_node {
      node = @nodes.place_of(edit tx, name)
      unlisted.push((name, @bits_of(edit tx, node), tx.read(@nodes.field(node, right_field))))
      name = tx.read(@nodes.field(node, left_field))
    }

    (next, all_bits, right) = unlisted.pop() else return keys
    var bits = all_bits
    while bits != 0 {
      keys.push(lowest_key(next, bits))
      bits &= bits - 1
    }

    name = right
  }
}

// Names are in the order of their keys, and above `no_node`.
const name_offset = (1 << 57) + 1

fn name_of(key: Int) -> Int { (key >> 6) + name_offset }

fn bit_of(key: Int) -> u64 { u64(1) << (key & 63) }

fn lowest_key(name: Int, bits: u64) -> Int { (name - name_offset) * 64 + bits.trailing_zeros() }

// A free place in the table has no bits.
fn SortedSet.bits_of(self, edit tx: Tx, node: Int) -> u64 {
  u64.wrap(tx.read(@nodes.field(node, bits_field)))
}

// Returns the cell that holds the name of a node's left or right child.
fn SortedSet.child(self, edit tx: Tx, name: Int, side: Int) -> Cell {
  @nodes.field(@nodes.place_of(edit tx, name), side)
}

// Returns the smallest key of the nodes whose names are above `low_name`.
fn SortedSet.first_after(self, edit tx: Tx, low_name: Int) -> Int? {
  var name = tx.read(@root), found = no_node
  while name != no_node {
    if name > low_name { found = name }
    name = tx.read(@child(edit tx, name, if name > low_name { left_field } else { right_field }))
  }

  if found == no_node { return none }
  lowest_key(found, @bits_of(edit tx, @nodes.place_of(edit tx, found)))
}

// Returns the link that holds the name or should, and the name that it holds now.
fn SortedSet.link_to(self, edit tx: Tx, name: Int) -> (Cell, Int) {
  hash = @nodes.hash(name)
  var link = @root
  loop {
    other = tx.read(link)
    if other == no_node or @nodes.hash(other) <= hash { return (link, other) }
    link = @child(edit tx, other, if name < other { left_field } else { right_field })
  }
}

// Names a free place, and puts that node in the tree.
fn SortedSet.link(self, edit tx: Tx, node: Int, name: Int) {
  (link, subtree) = @link_to(edit tx, name)
  tx.write(@nodes.field(node, name_field), name)
  tx.write(link, name)

  // The subtree that was here is split between the new node's two sides.
  var rest = subtree
  var lower_link = @nodes.field(node, left_field), higher_link = @nodes.field(node, right_field)
  while rest != no_node {
    if rest < name {
      tx.write(lower_link, rest)
      lower_link = @child(edit tx, rest, right_field)
      rest = tx.read(lower_link)
    } else {
      tx.write(higher_link, rest)
      higher_link = @child(edit tx, rest, left_field)
      rest = tx.read(higher_link)
    }
  }

  tx.write(lower_link, no_node)
  tx.write(higher_link, no_node)
}

// Takes a node out of the tree, and merges its two sides in its place.
fn SortedSet.unlink(self, edit tx: Tx, node: Int, name: Int) {
  var lower = tx.read(@nodes.field(node, left_field))
  var higher = tx.read(@nodes.field(node, right_field))
  var link = @link_to(edit tx, name).0
  while lower != no_node and higher != no_node {
    if @nodes.hash(lower) > @nodes.hash(higher) {
      tx.write(link, lower)
      link = @child(edit tx, lower, right_field)
      lower = tx.read(link)
    } else {
      tx.write(link, higher)
      link = @child(edit tx, higher, left_field)
      higher = tx.read(link)
    }
  }

  tx.write(link, if lower == no_node { higher } else { lower })
}

// A removal gives room back to its key's own share, so a count can fall below 0.
fn SortedSet.take_room(self, edit tx: Tx, key: Int) {
  for offset in 0..share_count {
    share = (home_share(key) + offset) % share_count
    taken = tx.read(@taken.at(share))
    if taken < (@capacity + share) / share_count { return tx.write(@taken.at(share), taken + 1) }
  }

  fail Full { capacity: @capacity }
}

fn home_share(key: Int) -> Int {
  Int((u64.wrap(key) *% 0x9E3779B97F4A7C15).mul_high(share_count))
}
