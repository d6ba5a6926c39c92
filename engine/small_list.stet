// A list that allocates nothing while it's short, as most transactions' logs are.

// The items are in `few` while they fit there, and otherwise all in `many`.
pub type SmallList<T: Plain, inline_size> {
  pub readonly size: Size = 0,
  few: [T; inline_size],
  many: List<T> = [],
}
  claim @size <= inline_size or @many.size == @size

// `filler` is any value, and is never seen.
pub inline fn SmallList.new(filler: T) -> SmallList<T, inline_size> {
  claim result.size == 0

  SmallList { few: [filler; inline_size] }
}

pub inline fn SmallList.items(self) -> [T] {
  claim result.size == @size

  if @size <= inline_size { @few[..@size] } else { @many[..] }
}

pub inline fn SmallList.set(edit self, position: Size, item: T) {
  require position < @size
  claim identical(@items(), (old self).items().with_item_at(position, item))

  if @size <= inline_size { @few[position] = item } else { @many[position] = item }
}

pub inline fn SmallList.has_inline_room(self) -> Bool { @size < inline_size }

pub inline fn SmallList.push(edit self, item: T) {
  claim identical(@items(), (old self).items() + [item])

  position = @size
  if position >= inline_size { return @push_to_many(item) }
  @few[position] = item
  @size = position + 1
}

// Removes an item, and moves the last one into its place.
pub inline fn SmallList.swap_remove(edit self, position: Size) {
  claim identical(@items(), (old self).items().swap_removed(position))

  if position != @size - 1 { @set(position, @items()[@size - 1]) }
  @truncate(@size - 1)
}

// Keeps the first `size` items.
pub inline fn SmallList.truncate(edit self, size: Size) {
  require size <= @size
  claim identical(@items(), (old self).items()[..size])

  if @size > inline_size { return @truncate_many(size) }
  @size = size
}

pub inline fn SmallList.clear(edit self) { @size = 0 }

fn SmallList.push_to_many(edit self, item: T) {
  proved require @size >= inline_size

  if @size == inline_size {
    @many.clear()
    @many.extend(@few)
  }

  @many.push(item)
  @size += 1
}

fn SmallList.truncate_many(edit self, size: Size) {
  proved require size <= @size

  if size <= inline_size { @few.copy_from(@many[..inline_size]) }
  @many.truncate(size)
  @size = size
}
