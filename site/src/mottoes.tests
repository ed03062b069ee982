import unicode

// The grammar of XML 1.0, which an SVG file has to keep to.
fn is_xml_char(letter: Char) -> Bool {
  Int(letter) is 0x9 | 0xA | 0xD | 0x20..=0xD7FF | 0xE000..=0xFFFD | 0x10000..=0x10FFFF
}

test "of all the letters there are, a motto keeps just those that fit on a line of an SVG file" {
  set_time_limit(120s)
  for code in 0..=0x10FFFF {
    letter = Char.of(u32(code)) else continue
    motto = fitted("{letter}")
    expect unicode.upper(motto).chars.all(is_xml_char)
    if is_xml_char(letter) and letter is not '\t' | '\n' | '\r' { expect motto == "{letter}" }
  }
}
