import unicode

test "a character is dropped from a name's ends if it's a space, and is kept inside it" {
  // The last space is U+3000. The rest of these have four bytes, or are unseen but aren't spaces.
  for code in List.filled_by(0x3100, i => i) + [0xfeff, 0x1_2000, 0x2_00a0, 0x10_ffff] {
    char = Char(u32(code))
    is_space = unicode.category(char) is :space_separator or char is '\t' | '\n' | '\r' | '\u{c}'
    name = "{char}a{char}b{char}"
    expect trim(name) == if is_space { "a{char}b" } else { name }
  }
}
