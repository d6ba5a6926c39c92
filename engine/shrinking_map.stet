// A map that gives its room back as it empties. A plain one keeps the room for the most entries
// that it ever had.

const min_shrunk_size = 64

// Read and add through `entries`, but take an entry out with `remove`.
pub type ShrinkingMap<K: Key + Owned, V: Owned> { pub entries: Map<K, V>, peak_size: Size = 0 }

pub fn ShrinkingMap.new() -> ShrinkingMap<K, V> { ShrinkingMap { entries: Map() } }

pub fn ShrinkingMap.remove(edit self, key: K) {
  @peak_size = max(@peak_size, @entries.size)
  _ = @entries.swap_remove(key)
  if @peak_size > min_shrunk_size and @entries.size < @peak_size / 4 {
    @entries.shrink_to_fit()
    @peak_size = @entries.size
  }
}
