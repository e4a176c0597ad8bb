import ../tests/lettering { other_spaces }

test "the kinds of space are Unicode's seventeen, and nothing else" {
  for code in 0..0x11_0000 {
    character = Char.of(u32(code)) else continue
    expect is_kind_of_space(character) == (character == ' ' or other_spaces.has(character))
  }
}
