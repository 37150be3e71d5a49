test "of all characters, only the visible letters and digits make a town" {
  set_time_limit(120s)
  for code in 0..=0x10ffff {
    c = Char.of(u32(code)) else continue
    category = unicode.category(c).label
    if unicode.is_default_ignorable(c) or not (unicode.is_letter(c) or category is "Nd" | "Nl") {
      expect not is_town("{c}") and not is_town("-{c}{c} ")
    } else if category is "Lu" | "Ll" | "Nd" {
      expect is_town("{c}") and is_town("-{c}\u{200b}")
    }
  }
}
