test "a name's key is the library's, with any Latin letter or accent in it" {
  for code in 0..0x370 {
    c = Char.of(u32(code)) else continue
    name = "{c}A{c}{c} Õ{c}"
    expect name_key(name) == unicode.name_key(name)
  }
}
