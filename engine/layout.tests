test "each cell of a record leads back to its header, up to the last record that has an address" {
  (size, stripe) = (each(1, 2, 3, 4, 1000, 65_535, 65_536), each(0, 1, stripe_count - 1))
  class = class_for(size)
  serial = each(0, 1, max_group_size >> class, serial_count(class) - 1)
  header = header_at(stripe, class, serial)
  expect header_for(header) == header
  for address in [header + 1, header + size] {
    expect header_of(address) == header and header_for(address) is none
    expect (stripe_of(address), class_of(address), serial_of(address)) == (stripe, class, serial)
  }
}

expect header_for(each(Int.min_value(), -1, 0, 1, 1 << 56, max_address + 1, Int.max_value()))
  is none

test "each stripe's count has an address there, which no row or record can have" {
  stripe = each(0..stripe_count)
  address = count_address(stripe)
  expect stripe_of(address) == stripe and is_count(address) and not is_count(address + 1)
  expect Size.of(address) is none and header_for(address) is none
}
