const paper_key: Key = [0, 1, 2, 3, 4, 5, 6, 7, 8, 9, 10, 11, 12, 13, 14, 15]

test "a tag is the one in the SipHash paper's example" {
  expect codec.hex(Keyring.new(paper_key).sign(paper_key[..15])[15..]) == "e545be4961ca29a1"
}

test parse_key {
  "000102030405060708090a0b0c0d0E0F"   => paper_key
  "000102030405060708090a0b0c0d0e"     => none
  "000102030405060708090a0b0c0d0e0f10" => none
  "000102030405060708090a0b0c0d0e0g"   => none
  ""                                   => none
}

test "a list of keys is refused if any of them is bad" {
  (first, second) = ("01".repeat(16), "02".repeat(16))
  expect parse_keys("{first},{second}") is some(keys) and keys.map(key => key[15]) == [1, 2]
  expect parse_keys("{first},02") is none
  expect parse_keys("{first},") is none
}

test "the current key and each previous one are accepted, and no other" (body: List<u8>) {
  keyring = Keyring.new([1; 16], [[2; 16], [3; 16]])
  expect keyring.sign(body) == Keyring.new([1; 16]).sign(body)
  for byte in u8(1)..=3 {
    expect keyring.verify(Keyring.new([byte; 16]).sign(body)) == body[..]
  }

  expect keyring.verify(Keyring.new([4; 16]).sign(body)) is none
}

test "changing any bit, or cutting a datagram short, spoils its tag" {
  keyring = Keyring.new(paper_key)
  datagram = keyring.sign("a message")
  for at in 0..datagram.size {
    expect keyring.verify(datagram[..at]) is none
    for bit in 0..8 {
      var changed = copy datagram
      changed[at] ^= 1 << bit
      expect keyring.verify(changed) is none
    }
  }
}
