import ./fixtures { left, loose_shape, right, sales_chart, words }

test excerpt {
  "Up\n  and away"                     => `"Up and away"`
  "A sentence that goes on for longer" => `"A sentence that goes on for lo..."`
  "a売上売上売上売上売上"              => `"a売上売上売上売上売..."`
  "\u{1b}[2J"                          => "\"\u{fffd}[2J\""
}

test "each concern names its shapes" {
  slide = Slide {
    layout: "Main",
    shapes: [loose_shape(left, words("Up")), loose_shape(right, sales_chart())],
  }

  expect describe(:role_changed(0, :caption, :body), slide)
    == `shape 1 ("Up") went from a caption placeholder to a body placeholder`
  expect describe(:overlap(1, 0), slide) == `shape 2 (bar chart) now overlaps shape 1 ("Up")`
  expect describe(:text_overflows(0), slide) == `shape 1 ("Up") may have more text than fits`
  expect describe(:chart_shrank(1), slide)
    == "shape 2 (bar chart) has less than half the room that it had"
  expect describe(:left_empty("side"), slide) == `placeholder "side" is empty`
}
