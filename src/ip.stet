// IPv4 and IPv6 addresses and prefixes. Both families are held in 128 bits, starting at the top, so
// one mask serves both.
import addr
import u128 { U128 }

pub table Family | width: Int {
  ipv4           | 32
  ipv6           | 128
}

// An IPv4-mapped address, such as ::ffff:10.0.0.1, is IPv6.
pub type Address { pub readonly family: Family, pub readonly bits: U128 }
  claim is_zero_from(@bits, @family.width)

pub type Length = Int where 0 <= it <= 128

pub type Prefix { pub readonly first: Address, pub readonly length: Length }
  claim @length <= @first.family.width
  // Every bit past the length is zero.
  claim is_zero_from(@first.bits, @length)

// Bit 0 is the first of an address as it's written.
pub spec fn bit(bits: U128, at: Int) -> Bool {
  if at < 0 or at >= 128 { return false }
  if at < 64 { ((bits.high >> (63 - at)) & 1) == 1 } else { ((bits.low >> (127 - at)) & 1) == 1 }
}

pub spec fn is_zero_from(bits: U128, length: Int) -> Bool {
  every at in 0..128 {
    if at >= length { not bit(bits, at) }
  }
}

pub spec fn start_alike(a: U128, b: U128, length: Int) -> Bool {
  every at in 0..128 {
    if at < length { bit(a, at) == bit(b, at) }
  }
}

proof fn alike_and_zero_are_equal(a: U128, b: U128, length: Length) {
  claim if start_alike(a, b, length) and is_zero_from(a, length) and is_zero_from(b, length) {
    a == b
  } by bits
}

fn leading_bits(bits: U128, length: Length) -> U128 {
  claim start_alike(result, bits, length) and is_zero_from(result, length)

  bits.bit_and(u128.max_value.shl(128 - length))
}

// Returns the prefix of this length that covers the address, or none if the address is shorter.
pub fn Prefix.of_address(address: Address, length: Length) -> Prefix? {
  claim (result is none) == (length > address.family.width)
  claim if result is some(prefix) { prefix.length == length and prefix.covers(address) }
  claim if result is some(prefix) and is_zero_from(address.bits, length) { prefix.first == address }

  if length > address.family.width { return none }
  first = Address { family: address.family, bits: leading_bits(address.bits, length) }
  proof alike_and_zero_are_equal(first.bits, address.bits, length)
  Prefix { first, length }
}

pub fn Prefix.covers(self, address: Address) -> Bool {
  claim result
    == (@first.family == address.family and start_alike(@first.bits, address.bits, @length))

  masked = leading_bits(address.bits, @length)
  proof alike_and_zero_are_equal(@first.bits, masked, @length)
  @first.family == address.family and masked == @first.bits
}

pub Address is Equal
pub Prefix is Equal

// ## Order
// Addresses ascend, with IPv4 first.

// An address's place in that order. Each number up to `address_count` is one address's.
pub spec fn Address.number(self) -> Int {
  claim 0 <= result < address_count() and (@family == :ipv4) == (result < ipv4_count)

  match @family {
    :ipv4 => Int(@bits.high) / ipv4_count
    :ipv6 => ipv4_count + @bits.value()
  }
}

const ipv4_count = 0x1_0000_0000
pub spec fn address_count() -> Int { ipv4_count + (1 << 128) }

pub proof fn numbers_follow_order(a: Address, b: Address) {
  about a.number(), b.number()
  claim (a.number() == b.number()) == (a == b)
  claim (a.number() < b.number()) == (a.sort_key() < b.sort_key())

  zero_past_ipv4(a.bits)
  zero_past_ipv4(b.bits)
}

pub fn Address.sort_key(self) -> (Int, u64, u64) { (@family.width, @bits.high, @bits.low) }

pub fn Address.is_before(self, other: Address) -> Bool {
  claim result == (@number() < other.number())

  @sort_key() < other.sort_key()
}

pub fn Address.lowest(family: Family) -> Address { Address { family, bits: u128.zero } }

pub fn Address.highest(family: Family) -> Address {
  claim result.family == family
  claim result.number() + 1 == if family == :ipv4 { ipv4_count } else { address_count() }

  Address { family, bits: leading_bits(u128.max_value, family.width) }
}

// What sets apart two addresses that are neighbors.
fn Family.step(self) -> U128 {
  match self {
    :ipv4 => U128 { high: 1 << 32 }
    :ipv6 => U128 { low: 1 }
  }
}

// These two return none at the end of the address's family.
pub fn Address.next(self) -> Address? {
  claim match result {
    some(next) => next.family == @family and next.number() == @number() + 1
    none => @number() + 1 == if @family == :ipv4 { ipv4_count } else { address_count() }
  }

  proof zero_past_ipv4(@bits)
  bits = try @bits.checked_add(@family.step())
  proof zero_past_ipv4(bits)
  Address { family: @family, bits }
}

pub fn Address.previous(self) -> Address? {
  claim match result {
    some(previous) => previous.family == @family and previous.number() == @number() - 1
    none => @number() == if @family == :ipv4 { 0 } else { ipv4_count }
  }

  bits = try @bits.checked_sub(@family.step())
  proof zero_past_ipv4(bits)
  Address { family: @family, bits }
}

pub fn Prefix.last(self) -> Address {
  claim result.family == @first.family and @first.number() <= result.number()
  claim every address: Address {
    @covers(address) == (@first.number() <= address.number() <= result.number())
  } by {
    covers_a_range(self, result, address)
  }

  filled = @first.bits.bit_or(u128.max_value.shr(@length))
  Address { family: @first.family, bits: leading_bits(filled, @first.family.width) }
}

proof fn covers_a_range(prefix: Prefix, last: Address, address: Address) {
  require last.family == prefix.first.family
  require last.bits
    == leading_bits(prefix.first.bits.bit_or(u128.max_value.shr(prefix.length)), last.family.width)
  claim prefix.covers(address) == (prefix.first.number() <= address.number() <= last.number())

  numbers_follow_order(address, prefix.first)
  numbers_follow_order(last, address)
  alike_and_zero_are_equal(
    prefix.first.bits,
    leading_bits(prefix.first.bits, prefix.length),
    prefix.length,
  )
  masked_is_between(prefix.first.bits, prefix.length, address.bits)
  masking_keeps_order(
    address.bits,
    prefix.first.bits.bit_or(u128.max_value.shr(prefix.length)),
    last.family,
  )
}

proof fn masked_is_between(first: U128, length: Length, bits: U128) {
  spec mask = u128.max_value.shl(128 - length)
  spec last = first.bit_or(u128.max_value.shr(length))
  claim if first.bit_and(mask) == first {
    (bits.bit_and(mask) == first) == (not bits.less(first) and not last.less(bits))
  } by bits
}

proof fn masking_keeps_order(bits: U128, filled: U128, family: Family) {
  claim if is_zero_from(bits, family.width) {
    leading_bits(filled, family.width).less(bits) == filled.less(bits)
  }

  zero_past_ipv4(bits)
}

// ## Text
// A policy is stored with its prefixes as text, so each has to read back as what was printed.

// Whether this is the address that std holds as `written`.
spec fn Address.is_same_as(self, written: addr.Addr) -> Bool {
  match written {
    :v4(number) => @family == :ipv4 and @bits.high == Int(number) * 0x1_0000_0000 and @bits.low == 0
    :v6(high, low) => @family == :ipv6 and @bits.high == high and @bits.low == low
  }
}

spec fn Address.as_std(self) -> addr.Addr {
  claim @is_same_as(result) by { zero_past_ipv4(@bits) }

  match @family {
    :ipv4 => :v4(u32(@bits.high >> 32))
    :ipv6 => :v6(@bits.high, @bits.low)
  }
}

proof fn zero_past_ipv4(bits: U128) {
  claim is_zero_from(bits, 32) == (bits.low == 0 and (bits.high & 0xffff_ffff) == 0) by bits
}

pub Address is Shown {
  fn text(self) -> Text {
    claim result == addr.text_of(@as_std())

    written: addr.Addr = match @family {
      :ipv4 => :v4(u32(@bits.high >> 32))
      :ipv6 => :v6(@bits.high, @bits.low)
    }

    "{written}"
  }
}

pub Address is FromText {
  misfit = "must be an IPv4 or IPv6 address"

  fn read(text: Str) -> Address? {
    claim match addr.parse_spec(text) {
      some(written) => result is some(address) and address.is_same_as(written)
      none => result is none
    }

    match try addr.parse(text) {
      :v4(number) => Address { family: :ipv4, bits: U128 { high: u64(number) << 32 } }
      :v6(high, low) => Address { family: :ipv6, bits: U128 { high, low } }
    }
  }
}

pub Prefix is Shown {
  fn text(self) -> Text {
    claim result == @printed()

    "{@first}/{@length}"
  }
}

pub Prefix is FromText {
  misfit = "must be a prefix, such as 10.0.0.0/8 or 2001:db8::/32"

  spec fn printed(self) -> List<u8> {
    claim is_utf8(result) by {
      addr.text_round_trip(@first.as_std())
      addr.address_characters(addr.text_of(@first.as_std()), @first.as_std())
      number_reads_back(@length, 0)
      utf8_ascii(result)
    }

    addr.text_of(@first.as_std()) + "/" + decimal(@length)
  }

  // Bits past the length are cleared, so 10.1.2.3/8 is read as 10.0.0.0/8.
  fn read(text: Str) -> Prefix? {
    claim every prefix: Prefix {
      if text == prefix.printed() { result == prefix }
    } by {
      printed_parts(prefix)
    }

    // The harm: a prefix is never read as one of another length, or as one that misses its address.
    claim if result is some(prefix) {
      text.cut('/').1 is some(digits)
        and prefix.length == value_of_digits(digits, 10)
        and Address.read(text.cut('/').0) is some(written)
        and prefix.covers(written)
    }

    (address, digits) = text.cut('/')
    length = try Length.of(try (try digits).to_u64())
    Prefix.of_address(try Address.read(address), length)
  }
}

proof fn printed_parts(prefix: Prefix) {
  claim addr.parse_spec(prefix.printed().cut('/').0) == some(prefix.first.as_std())
  claim prefix.printed().cut('/').1 is some(digits)
    and digits.size > 0
    and (every c in digits { digit_of(c) < 10 })
    and value_of_digits(digits, 10) == prefix.length

  addr.text_round_trip(prefix.first.as_std())
  cut_join(addr.text_of(prefix.first.as_std()), '/', decimal(prefix.length))
}
