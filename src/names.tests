import ./spellings { Gap, spell }

test "spellings of one name share a key" {
  expect key_of(each("12a", "12 A", "12-A", " 012/a ", "১২A")) == key_of("12A")
  expect key_of("b k  pal lane") == key_of("B.K. Pal Lane")
  expect key_of("00") == key_of("0")
}

test "invisible characters don't tell two names apart" {
  // Bengali keyboards put in joiners, and pasted text may have a soft hyphen or a word joiner.
  unseen = each("\u{200c}", "\u{200d}", "\u{ad}", "\u{2060}")
  expect key_of("র{unseen}\u{09cd}যা 1{unseen}2") == key_of("র্যা 12")
}

test "different names have different keys" {
  expect key_of(each("123", "1/23", "12/3A", "12")) != key_of("12/3")
  expect key_of("মিতা") != key_of("মাতা")  // They differ only in a vowel sign.
}

test "short names share a key just when they have the same letters and numbers" {
  parts = ["a", "b", "ম", "0", "1", "2", "10", "12"]
  var names = List<Text>()
  for first in parts {
    names.push(first)
    for second in parts {
      names.push("{first} {second}")
      for third in parts { names.push("{first} {second} {third}") }
    }
  }

  expect Set.of(names.map(name => key_of(name))).size == names.size
  for name in names {
    for first in Gap.all {
      for second in Gap.all {
        expect key_of(spell(name, [first, second, first])) == key_of(name)
      }
    }
  }
}

test "every space and punctuation mark is ignored between letters, and counts between numbers" {
  for code in 0..=0x10ffff {
    gap = Char.of(u32(code)) else continue
    if unicode.category(gap).label[0] is not 'P' | 'Z' { continue }

    // The last two are Hangul letters, which become one character when they're side by side.
    for (left, right) in [("B", "C"), ("বি", "সি"), ("12", "A"), ("\u{1100}", "\u{1161}")] {
      expect key_of("{left}{gap}{right}") == key_of("{left}{right}")
    }

    for (left, right) in [("12", "3"), ("১২", "৩"), ("Ⅹ", "Ⅰ")] {
      expect key_of("{left}{gap}{right}") != key_of("{left}{right}")
      expect key_of("{left}{gap}{right}") == key_of("{left}/{right}")
    }
  }
}

test "spellings of one UPI reference share a key" {
  for spellings in [
    ["447102109034", "4471 0210 9034", "447102-109034", "0 0৪৪৭১.০২১০.৯০৩৪"],
    ["ax123", "AX 12/3", "ax0123", "A.X. 0-01 + 23"],
    ["a0b10", "A 0 0 B 1 0", "a00b010", "a0b1\u{200d} \u{ad}0"],
  ] {
    expect spellings.all(spelling => upi_key_of(spelling) == upi_key_of(spellings[0]))
  }
}

test "different UPI references have different keys" {
  expect upi_key_of("4471 210 9034") != upi_key_of("4471 0210 9034")
  expect upi_key_of(each("12ax3", "ay123", "ax1230", "ax132", "123")) != upi_key_of("ax123")
  expect upi_key_of("মি 1") != upi_key_of("মা 1")
  expect upi_key_of("{"9".repeat(40)} 1") != upi_key_of("{"9".repeat(40)} 2")
}

test "every space, punctuation mark and symbol is ignored in a UPI reference" {
  for code in 0..=0x10ffff {
    gap = Char.of(u32(code)) else continue
    if unicode.category(gap).label[0] is not 'P' | 'S' | 'Z' { continue }
    expect upi_key_of("A{gap}X{gap}0{gap}1{gap}০{gap}{gap}2") == upi_key_of("ax102")
  }
}

type Part = letter(Char) | number(Int)

// Reads a reference as its letters and the values of its numbers, without the code for keys.
fn parts_in(reference: Str) -> List<Part> {
  var parts = List<Part>()
  for c in reference.chars {
    if c is 'a'..='z' { parts.push(:letter(c)) }
    digit = c.to_digit(10) else continue
    if parts.last() is some(:number(value)) {
      parts[parts.size - 1] = :number(value * 10 + digit)
    } else {
      parts.push(:number(digit))
    }
  }

  parts
}

test "short UPI references share a key just when they have the same letters and whole numbers" {
  var references: List<Text> = [""]
  for _ in 0..6 {
    references = references.flat_map(start => "ab012-".chars.map(c => "{start}{c}"))
  }

  pairs = Set.of(references.map(reference => (upi_key_of(reference), parts_in(reference))))
  expect Set.of(pairs.map(((key, _)) => key)).size == pairs.size
  expect Set.of(pairs.map(((_, parts)) => parts)).size == pairs.size
}

test "houses sort in walking order" {
  expect ["12A", "Flat 1", "100", "9", "12/2", "12"].sorted_by(house => sort_key(house))
    == ["9", "12", "12/2", "12A", "100", "Flat 1"]
}

test "a name can't be empty, or act on the terminal" {
  expect not is_name(each("", " ", "--", "a\nb", "a\u{1b}[2J"))
  expect is_name(each("7", "মিতা", "D'Souza"))
}

test "a name always matches itself, with any spaces around it" (name: Name) {
  expect key_of(" {name} ") == key_of(name)
}

test "a roster keeps the first spelling" {
  var roster = Roster.new()
  expect roster.add("Mita") and roster.add("Arjun") and not roster.add("MITA")
  expect roster.find("mita") == "Mita" and roster.find("Mitra") is none
  expect roster.sorted() == ["Arjun", "Mita"]
}
