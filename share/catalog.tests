test "a copy's name is shortened only as far as it has to be" (letter: Char, count: u8) {
  name = Name.of("A{"{letter}".repeat(Int(count) % 80)}") else never
  copied = name_of_copy(name)
  expect name.starts_with(copied.strip_suffix(" (copy)") else panic("it isn't marked"))
  expect copied.char_count() == min(name.char_count() + " (copy)".size, 80)
}
