const paper_key: Key = [0, 1, 2, 3, 4, 5, 6, 7, 8, 9, 10, 11, 12, 13, 14, 15]

test "a tag is the one in the SipHash paper's example" {
  expect codec.hex(Keyring.new(paper_key).sign(paper_key[..15])[15..]) == "e545be4961ca29a1"
}

test parse_key {
  "000102030405060708090a0b0c0d0E0F"   => paper_key
  "000102030405060708090a0b0c0d0e"     => none
  "000102030405060708090a0b0c0d0e0f10" => none
  "000102030405060708090a0b0c0d0e0g"   => none
  ""                                   => none
}
