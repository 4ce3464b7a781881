fn rewritten(text: Str) -> Text? { Prefix.read(text).map(prefix => "{prefix}") }

fn covers(prefix: Str, address: Str) -> Bool {
  (Prefix.read(prefix) else panic("not a prefix")).covers(
    Address.read(address) else panic("not an address")
  )
}

test "reading a prefix clears the bits past its length" {
  expect rewritten("10.1.2.3/8") == "10.0.0.0/8"
  expect rewritten("192.168.1.255/25") == "192.168.1.128/25"
  expect rewritten("255.255.255.255/0") == "0.0.0.0/0"
  expect rewritten("255.255.255.255/32") == "255.255.255.255/32"
  expect rewritten("2001:DB8:ffff::1/33") == "2001:db8:8000::/33"
  expect rewritten("2001:db8:0:1:ffff::/65") == "2001:db8:0:1:8000::/65"
  expect rewritten("::1/128") == "::1/128"
}

test "a malformed prefix isn't read" {
  text = each(
    "",
    "/8",
    "10.0.0.0",
    "10.0.0.0/",
    "10.0.0.0/33",
    "10.0.0.0/-1",
    "10.0.0.0/+8",
    "10.0.0.0/8/8",
    "10.0.0/8",
    "010.0.0.0/8",
    " 10.0.0.0/8",
    "::/129",
    "::/18446744073709551615",
    "fe80::%eth0/10",
  )
  expect Prefix.read(text) is none
}

test "a prefix covers its first and last addresses, and not their neighbors" {
  expect covers("10.0.0.0/8", "10.0.0.0") and covers("10.0.0.0/8", "10.255.255.255")
  expect not covers("10.0.0.0/8", "9.255.255.255") and not covers("10.0.0.0/8", "11.0.0.0")
  expect covers("2001:db8::/64", "2001:db8::ffff:ffff:ffff:ffff")
  expect not covers("2001:db8::/64", "2001:db8:0:1::")
  expect covers("::1/128", "::1") and not covers("::1/128", "::")
}

test "a prefix never covers an address of the other family" {
  expect covers("0.0.0.0/0", "10.0.0.1") and not covers("0.0.0.0/0", "::1")
  expect covers("::/0", "::ffff:10.0.0.1") and not covers("::/0", "10.0.0.1")
  expect not covers("10.0.0.0/8", "a00::")  // It starts with the same eight bits.
  expect not covers("10.0.0.0/8", "::ffff:10.0.0.1") and not covers("::ffff:0:0/96", "10.0.0.1")
}

test "prefixes read, print and match as std's networks do" (
  base: addr.Addr,
  other: addr.Addr,
  length: Length,
) {
  text = "{base}/{length}"
  expected = addr.Net.new(base, length)
  expect rewritten(text) == expected.map(net => "{net}")
  if expected is some(net) {
    expect Prefix.read("{net}") == Prefix.read(text)
    for address in [base, other, net.last(), net.last().next() else other] {
      expect covers(text, "{address}") == net.contains_exact(address)
    }
  }
}

fn address_of(written: addr.Addr) -> Address {
  Address.read("{written}") else panic("not an address")
}

test "addresses are ordered, and prefixes end, as std's do" (
  base: addr.Addr,
  other: addr.Addr,
  length: Length,
) {
  net = addr.Net.new(base, length) else return
  prefix = Prefix.read("{net}") else panic("not a prefix")
  expect prefix.last() == address_of(net.last())
  for written in [base, net.first, net.last()] {
    address = address_of(written)
    expect address.next() == written.next().map(next => address_of(next))
    expect address.previous() == written.previous().map(previous => address_of(previous))
    expect address.is_before(address_of(other)) == written.is_before(other)
  }
}

test "each family ends by itself, and IPv4 comes first" {
  expect "{Address.highest(:ipv4)}" == "255.255.255.255"
  expect "{Address.highest(:ipv6)}" == "ffff:ffff:ffff:ffff:ffff:ffff:ffff:ffff"
  expect Address.highest(:ipv4).is_before(Address.lowest(:ipv6))
  family = each(Family.all)
  expect Address.highest(family).next() is none and Address.lowest(family).previous() is none
}
