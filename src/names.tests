test "spellings of one name share a key" {
  expect key_of(each("12a", "12 A", "12-A", " 012/a ", "১২A")) == key_of("12A")
  expect key_of("b k  pal lane") == key_of("B.K. Pal Lane")
  expect key_of("00") == key_of("0")
}

test "different names have different keys" {
  expect key_of(each("123", "1/23", "12/3A", "12")) != key_of("12/3")
  expect key_of("মিতা") != key_of("মাতা")  // They differ only in a vowel sign.
}

test "houses sort in walking order" {
  expect ["12A", "Flat 1", "100", "9", "12/2", "12"].sorted_by(house => sort_key(house))
    == ["9", "12", "12/2", "12A", "100", "Flat 1"]
}

test "a name can't be empty, or act on the terminal" {
  expect not is_name(each("", " ", "--", "a\nb", "a\u{1b}[2J"))
  expect is_name(each("7", "মিতা", "D'Souza"))
}

test "a name always matches itself, with any spaces around it" (name: Name) {
  expect key_of(" {name} ") == key_of(name)
}

test "a roster keeps the first spelling" {
  var roster = Roster.new()
  expect roster.add("Mita") and roster.add("Arjun") and not roster.add("MITA")
  expect roster.find("mita") == "Mita" and roster.find("Mitra") is none
  expect roster.sorted() == ["Arjun", "Mita"]
}
