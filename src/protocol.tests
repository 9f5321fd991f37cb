expect parse_command("REF   Lee (2019).  ") == :reference("Lee (2019).")
expect parse_command("REF   ") == :reference("")
expect parse_command("TEXT  END ") == :text(" END ")

test "a line that's nearly a command is refused" {
  expect parse_command(
    each("END of part one", "END ", "end", "TEXTS", "ANSWERS", " TEXT", "")
  ) fails BadCommand.unknown
}
