import ./fixtures { black, red, white }

expect Rules.parse("\{}") == Rules {}

test "colors are read by value, and fonts as they're spelled" {
  source =
    `{"colors": {"WHITE": "#c80000", "#000": "rgb(255 255 255)"}, "fonts": {"a": "B", "A": "b"}}`
  expect Rules.parse(source) == Rules {
    colors: Map.of_pairs([(white, red), (black, white)]),
    fonts: Map.of_pairs([("a", "B"), ("A", "b")]),
  }
}

fn fault_in(source: Str) -> Text {
  _ = Rules.parse(source) catch fault { return "{fault}" }
  "none"
}

test fault_in {
  ""                                        => "must be JSON, but is empty"
  `[]`                                      => "must be an object"
  `{"font": {}}`                            => `"font": line 1: font isn't allowed here. Did you mean fonts?`
  `{"fonts": null}`                         => `"fonts": is null`
  `{"fonts": {"Arial": null}}`              => `"fonts.Arial": is null`
  `{"fonts": {}, "fonts": {}}`              => `"fonts": appears twice`
  `{"fonts": {"Arial": "A", "Arial": "A"}}` => `"fonts.Arial": appears twice`
  `{"colors": {"red": "blue", "red": "blue"}}` => `"colors.red": appears twice`
  `{"colors": {"white": "red", "#fff": "blue"}}` => `colors: white appears twice, the second time as "#fff"`
  `{"colors": {"whit": "red"}}`             => "colors: whit isn't an opaque color"
  `{"colors": {"white": "#ff000080"}}`      => `colors: "#ff000080" isn't an opaque color`
}
