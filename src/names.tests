import ./transcript { course_key }

test "of all characters, just the spaces, the controls and those that Unicode ignores are unseen" {
  set_time_limit(120s)
  var unseen = Set<Int>()
  for property in ["White_Space", "Cc", "Default_Ignorable_Code_Point"] {
    ranges = unicode.property_ranges(property) else panic("Unicode has this property")
    for range in ranges.chunks(2) {
      for code in range[0]..=range[1] { _ = unseen.add(code) }
    }
  }

  plain = course_key("ART")
  for code in 0..=0x10ffff {
    extra = Char.of(u32(code)) else continue
    expect (code, course_key("{extra}A{extra}RT{extra}") == plain) == (code, unseen.has(code))
    expect (code, Name.of("{extra}") is none) == (code, unseen.has(code))
  }
}
