test "case, separators and leading zeros don't make another number" {
  expect key(each("FV/007/2027", " fv 7-2027 ", "FV7.2027", "ＦＶ/７/2027")) == "FV/7/2027"
  expect key("łódź/000/100") == "ŁÓDŹ/0/100"
}

expect key("1/23") != key("12/3")
expect key("FV/7") != key("FV/7A")
expect Number.of(" / ") is none

test "a key is its own key" (number: Text) { expect key(key(number)) == key(number) }
