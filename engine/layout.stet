// Says where each cell is kept. A row of cells is cut into groups, which are numbered in the order
// that they're made and dealt out to the stripes. An address is a group's number and an offset.
//
// Records have the addresses above those of all the rows, and no address is used twice. A record
// begins with a header, which is a cell that holds the record's size while it's alive, and
// otherwise 0. The header's address is the record's number.
//
// Between the rows and the records, each stripe has one address for its count of living records.

pub const stripe_count = 64

// A group has at most 2^20 cells. In an ordinary row it has 16, which is few enough that cores
// seldom meet in one, and enough that a few neighboring cells usually share a stripe.
pub const max_group_bits = 20
pub const max_group_size = 1 << max_group_bits
pub const usual_group_size = 16

pub const max_record_size = 1 << 16

// Records are dealt out to the stripes too, this many at a time.
pub const records_per_deal = 16

// A record of class n takes 2^n addresses, and each class has a range of addresses to itself. So a
// cell's address is enough to find its header.
pub const max_class = 17
const class_range = 1 << 58
pub const first_record_address = class_range
pub const max_address = (max_class + 1) * class_range - 1

pub const first_count_address = first_record_address - stripe_count * max_group_size

pub type Address = Int where 0 <= it <= max_address
pub type RecordSize = Int where 1 <= it <= max_record_size
pub type Class = Int where 0 <= it <= max_class
pub type GroupBits = Int where 0 <= it <= max_group_bits
pub type StripeNumber = Int where 0 <= it < stripe_count

// A row of cells, which has 2^`group_bits` in each group.
pub data Row { first: Address, group_bits: GroupBits, size: Size }

pub inline fn Row.address_at(self, position: Size) -> Address {
  @first + (position >> @group_bits) * max_group_size + (position & ((1 << @group_bits) - 1))
}

pub spec fn Row.group_count(self) -> Int { @size.ceil_div(1 << @group_bits) }

pub proof fn positions_never_share_an_address(row: Row, a: Size, b: Size) {
  claim if a < b and row.address_at(a) returns first and row.address_at(b) returns second {
    first < second
  }
}

pub proof fn a_row_stays_in_its_groups(row: Row, position: Size) {
  claim if position < row.size and row.address_at(position) returns address {
    row.first <= address < row.first + row.group_count() * max_group_size
  }
}

pub fn stripe_of(address: Address) -> StripeNumber { address / max_group_size % stripe_count }

// Returns the position of the cell's group in its stripe.
pub fn group_of(address: Address) -> Size { address / (max_group_size * stripe_count) }

// Returns the cell's position in its group.
pub fn offset_of(address: Address) -> Size { address % max_group_size }

pub proof fn cells_never_share_a_place(a: Address, b: Address) {
  claim if a != b {
    stripe_of(a) != stripe_of(b) or group_of(a) != group_of(b) or offset_of(a) != offset_of(b)
  }
}

pub inline fn is_in_record(address: Address) -> Bool { address >= first_record_address }

pub fn is_header(address: Address) -> Bool {
  is_in_record(address) and position_in_record(address) == 0
}

pub fn count_address(stripe: StripeNumber) -> Address {
  first_count_address + stripe * max_group_size
}

pub fn is_count(address: Address) -> Bool { address == count_address(stripe_of(address)) }

pub fn class_for(size: RecordSize) -> Class { u64(size).bit_width() }

pub fn class_of(address: Address) -> Class { address / class_range }

// Returns the cell's position among the addresses that its stripe has for its class.
fn place_in_class(address: Address) -> Size {
  group_of(address % class_range) * max_group_size + offset_of(address)
}

// Returns how many records of the same class the stripe made before this cell's.
pub fn serial_of(address: Address) -> Size { place_in_class(address) >> class_of(address) }

// Returns how many records of the class a stripe has addresses for.
fn serial_count(class: Class) -> Size { (class_range / stripe_count) >> class }

pub fn header_at(stripe: StripeNumber, class: Class, serial: Size) -> Address {
  require serial < serial_count(class)
  claim stripe_of(result) == stripe
    and class_of(result) == class
    and serial_of(result) == serial
    and position_in_record(result) == 0

  place = serial << class
  group = place / max_group_size * stripe_count + stripe
  class * class_range + group * max_group_size + place % max_group_size
}

// Returns the cell's position in its record, where the header is at 0.
pub fn position_in_record(address: Address) -> Size {
  claim place_in_class(address) == (serial_of(address) << class_of(address)) + result

  address & ((1 << class_of(address)) - 1)
}

pub fn header_of(address: Address) -> Address { address - position_in_record(address) }

pub proof fn neighbors_share_a_record(a: Address, b: Address) {
  claim if 0 <= b - a < (1 << class_of(a)) - position_in_record(a) {
    stripe_of(b) == stripe_of(a)
      and class_of(b) == class_of(a)
      and serial_of(b) == serial_of(a)
      and position_in_record(b) == position_in_record(a) + b - a
  } by {
    cases class_of(a)
  }
}

pub proof fn a_record_has_addresses_of_its_own(
  stripe: StripeNumber,
  size: RecordSize,
  serial: Size,
  position: Size,
) {
  claim if position <= size and serial < serial_count(class_for(size)) {
    header = header_at(stripe, class_for(size), serial)
    address = header + position
    header_for(header) == header
      and header_of(address) == header
      and stripe_of(address) == stripe
      and class_of(address) == class_for(size)
      and serial_of(address) == serial
  } by {
    header = header_at(stripe, class_for(size), serial)
    neighbors_share_a_record(header, header + position)
  }
}

// Returns none if no record could ever have the number.
pub fn header_for(number: Int) -> Address? {
  address = try Address.of(number)
  if is_header(address) { address } else { none }
}

// Calls `visit` with each stretch of neighboring items that are in one stripe, until it returns
// false. Returns whether it never did. Unlike `chunks_by`, this doesn't allocate.
pub inline fn all_stretches<T: Any>(
  items: [T],
  address_of: fn(T) -> Address,
  visit: fn(StripeNumber, [T]) -> Bool,
) -> Bool {
  var start = 0
  while start < items.size {
    stretch = first_stretch(items[start..], address_of)
    if not visit(stripe_of(address_of(stretch[0])), stretch) { return false }
    start += stretch.size
  }

  true
}

// Returns the first item, and the neighbors after it that are in the same stripe.
pub inline fn first_stretch<T: Any>(items: [T], address_of: fn(T) -> Address) -> [T] {
  stripe = stripe_of(address_of(items[0]))
  var end = 1
  while end < items.size and stripe_of(address_of(items[end])) == stripe { end += 1 }
  items[..end]
}
