// A sorted set of Ints, as an example of a linked structure that's built on `stm`. It has no locks
// of its own, and any of its operations can be part of a larger transaction.

pub module

import ./stm { Abort, Cell, Cells, Memory, Tx }

// The set is a treap: a search tree in which each key's hash is above those of the keys below it.
// Its shape depends only on its keys, and a change seldom writes near the root.
//
// Copies of a SortedSet refer to the same keys.
pub type SortedSet { pub readonly capacity: Size, seed: u64, row: Cells }

// The set already has `capacity` keys.
pub data Full { capacity: Int }

// A node is the position in `row` of its first cell, and a link is the position of a cell that
// holds a node. A node's fourth cell is padding, which keeps the other three in one stripe.
const node_size = 4
const key_field = 0
const left_field = 1
const right_field = 2

// The row begins with the link to the root, and then those to the lists of free nodes, which are
// chained by their left fields. If there were only one list, any two changes would conflict.
const root_link = 0
const no_node = 0
const free_list_count = 32
const first_node = (1 + free_list_count) * node_size

// Returns an empty set. If an adversary chooses the keys, pass a random `seed`, or they can choose
// ones that make every operation slow.
pub fn SortedSet.new(capacity: Size, seed: u64 = 0) -> SortedSet uses Memory {
  var values = List.filled(first_node + capacity * node_size, no_node)
  for i in reverse 0..capacity {
    node = first_node + i * node_size
    values[node + left_field] = replace(edit values[free_list(i)], node)
  }

  SortedSet { capacity, seed, row: Cells.of(values) }
}

pub fn SortedSet.has(self, edit tx: Tx, key: Int) -> Bool fails Abort uses Memory {
  @place_of(edit tx, key).has_key
}

// Adds a key, and returns false if it was there already. A failure changes nothing.
pub fn SortedSet.insert(self, edit tx: Tx, key: Int) -> Bool fails Full | Abort uses Memory {
  place = @place_of(edit tx, key)
  if place.has_key { return false }
  node = @take_free_node(edit tx, key)
  tx.write(@at(node + key_field), key)
  tx.write(@at(place.link), node)

  // The subtree that was here is split between the new node's two sides.
  var rest = place.node, lower_link = node + left_field, higher_link = node + right_field
  while rest != no_node {
    if tx.read(@at(rest + key_field)) < key {
      tx.write(@at(lower_link), rest)
      lower_link = rest + right_field
      rest = tx.read(@at(lower_link))
    } else {
      tx.write(@at(higher_link), rest)
      higher_link = rest + left_field
      rest = tx.read(@at(higher_link))
    }
  }

  tx.write(@at(lower_link), no_node)
  tx.write(@at(higher_link), no_node)
  true
}

// Removes a key, and returns false if it wasn't there.
pub fn SortedSet.remove(self, edit tx: Tx, key: Int) -> Bool fails Abort uses Memory {
  place = @place_of(edit tx, key)
  if not place.has_key { return false }

  // The node's two sides are merged in its place.
  var link = place.link
  var lower = tx.read(@at(place.node + left_field)), higher = tx.read(@at(place.node + right_field))
  while lower != no_node and higher != no_node {
    if @hash(tx.read(@at(lower + key_field))) > @hash(tx.read(@at(higher + key_field))) {
      tx.write(@at(link), lower)
      link = lower + right_field
      lower = tx.read(@at(link))
    } else {
      tx.write(@at(link), higher)
      link = higher + left_field
      higher = tx.read(@at(link))
    }
  }

  tx.write(@at(link), if lower == no_node { higher } else { lower })

  list = @at(free_list(@home_list(key)))
  tx.write(@at(place.node + left_field), tx.read(list))
  tx.write(list, place.node)
  true
}

// Returns the smallest key that's at least `low`, if there is one.
pub fn SortedSet.first_from(self, edit tx: Tx, low: Int) -> Int? fails Abort uses Memory {
  var found: Int? = none
  var node = tx.read(@at(root_link))
  while node != no_node {
    key = tx.read(@at(node + key_field))
    if key >= low { found = key }
    node = tx.read(@at(node + if key >= low { left_field } else { right_field }))
  }

  found
}

// Removes and returns the smallest key. It retries while the set is empty.
pub fn SortedSet.take_first(self, edit tx: Tx) -> Int fails Abort uses Memory {
  key = @first_from(edit tx, Int.min_value()) else tx.retry()
  _ = @remove(edit tx, key)
  key
}

// Returns all of the keys, from the smallest up.
pub fn SortedSet.keys(self, edit tx: Tx) -> List<Int> fails Abort uses Memory {
  var keys = List<Int>(), unlisted = List<Int>()
  var node = tx.read(@at(root_link))
  loop {
    while node != no_node {
      unlisted.push(node)
      node = tx.read(@at(node + left_field))
    }

    next = unlisted.pop() else return keys
    keys.push(tx.read(@at(next + key_field)))
    node = tx.read(@at(next + right_field))
  }
}

// Where a key is or belongs, and the node that's there now.
type Place { link: Int, node: Int, has_key: Bool }

fn SortedSet.place_of(self, edit tx: Tx, key: Int) -> Place {
  hash = @hash(key)
  var link = root_link
  loop {
    node = tx.read(@at(link))
    if node == no_node { return Place { link, node, has_key: false } }
    other = tx.read(@at(node + key_field))
    if @hash(other) <= hash { return Place { link, node, has_key: other == key } }
    link = node + if key < other { left_field } else { right_field }
  }
}

fn SortedSet.take_free_node(self, edit tx: Tx, key: Int) -> Int {
  for offset in 0..free_list_count {
    list = @at(free_list(@home_list(key) + offset))
    node = tx.read(list)
    if node == no_node { continue }
    tx.write(list, tx.read(@at(node + left_field)))
    return node
  }

  fail Full { capacity: @capacity }
}

fn SortedSet.home_list(self, key: Int) -> Int { Int(@hash(key) % free_list_count) }

// Returns the link to one of the free lists. The numbers wrap around.
fn free_list(number: Int) -> Int { (1 + number % free_list_count) * node_size }

// This is SplitMix64's mixing step. Each part of it can be undone, so no two keys have the same
// hash, which `place_of` relies on.
fn SortedSet.hash(self, key: Int) -> u64 {
  var bits = u64.wrap(key) ^ @seed
  bits = (bits ^ (bits >> 30)) *% 0xBF58476D1CE4E5B9
  bits = (bits ^ (bits >> 27)) *% 0x94D049BB133111EB
  bits ^ (bits >> 31)
}

fn SortedSet.at(self, position: Int) -> Cell { @row.at(position) }
