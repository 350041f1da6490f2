test excerpt {
  "Up\n  and away"                     => `"Up and away"`
  "A sentence that goes on for longer" => `"A sentence that goes on for lo..."`
  "a売上売上売上売上売上"              => `"a売上売上売上売上売..."`
  "\u{1b}[2J"                          => "\"\u{fffd}[2J\""
}
