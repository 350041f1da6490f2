import ./fixtures { black, layout_with, middle, red, theme_with, top, white }

expect Rules.parse("\{}") == Rules {}

test "colors are read by value, and fonts as they're spelled" {
  source =
    `{"colors": {"WHITE": "#c80000", "#000": "rgb(255 255 255)"}, "fonts": {"a": "B", "A": "b"}}`
  expect Rules.parse(source) == Rules {
    colors: Map.of_pairs([(white, red), (black, white)]),
    fonts: Map.of_pairs([("a", "B"), ("A", "b")]),
  }
}

fn fault_in(source: Str) -> Text {
  chart =
    layout_with([("title", :title, top), ("chart", :chart, middle), ("source", :caption, top)])
  one = layout_with([("head", :title, top), ("main", :content, middle)])
  from = theme_with("Arial", [("Chart", chart)])
  to = theme_with("Georgia", [("One", one)])
  Rules.parse(source).check(from, to) catch fault { return "{fault}" }
  "none"
}

test fault_in {
  ""                                        => "must be JSON, but is empty"
  `[]`                                      => "must be an object"
  `{"font": {}}`                            => `"font": line 1: font isn't allowed here. Did you mean fonts?`
  `{"loose": ["footer", "footer"]}`         => "none"
  `{"loose": ["foter"]}`                    => "loose: foter isn't a role"
  `{"loose": "footer"}`                     => `"loose": must be a list`
  `{"fonts": null}`                         => `"fonts": is null`
  `{"fonts": {"Arial": null}}`              => `"fonts.Arial": is null`
  `{"fonts": {}, "fonts": {}}`              => `"fonts": appears twice`
  `{"fonts": {"Arial": "A", "Arial": "A"}}` => `"fonts.Arial": appears twice`
  `{"colors": {"red": "blue", "red": "blue"}}` => `"colors.red": appears twice`
  `{"colors": {"white": "red", "#fff": "blue"}}` => `colors: white appears twice, the second time as "#fff"`
  `{"colors": {"whit": "red"}}`             => "colors: whit isn't an opaque color"
  `{"colors": {"white": "#ff000080"}}`      => `colors: "#ff000080" isn't an opaque color`
}

test "sizes are read by role, as numbers" {
  expect Rules.parse(`{"sizes": {"footer": 10, "caption": 10.5, "chart": 0.1, "title": 2e1}}`).sizes
    == Map.of_pairs([(:footer, 10), (:caption, 10.5), (:chart, 0.1), (:title, 20)])
}

fn sizes_fault(sizes: Str) -> Text { fault_in(`{"sizes": ` + sizes + "}") }

test sizes_fault {
  `{}`                                 => "none"
  `{"subtitle": 14, "content": 10.50}` => "none"
  `null`                               => `"sizes": is null`
  `[["footer", 9]]`                    => `"sizes": must be an object`
  `{"footnote": 9}`                    => "sizes: footnote isn't a role"
  `{"Footer": 9}`                      => "sizes: Footer isn't a role"
  `{"footer": 9, "footer": 9}`         => `"sizes.footer": appears twice`
  `{"footer": 9, "f\u006foter": 10}`   => `"sizes.f\x5cu006foter": appears twice`
  `{"footer": 9, "caption": 0}`        => "sizes: caption must be more than 0"
  `{"footer": -9}`                     => "sizes: footer must be more than 0"
  `{"footer": 9.25}`                   => "sizes: footer must have at most 1 digits after the point"
  `{"footer": 1e400}`                  => "sizes: footer is out of range"
  `{"footer": null}`                   => `"sizes.footer": isn't valid`
  `{"footer": {"a": 1, "a": 2}}`       => `"sizes.footer": isn't valid`
  `{"footer": [9]}`                    => `"sizes.footer": isn't valid`
  `{"footer":  "9"}`                   => `"sizes.footer": isn't valid`
}

fn layouts_fault(layouts: Str) -> Text { fault_in(`{"layouts": ` + layouts + "}") }

test layouts_fault {
  `{"Chart": {"to": "One"}}`                         => "none"
  `{"Chart": {}}`                                    => `"layouts.Chart.to": is needed`
  `{"Chart": "One"}`                                 => `"layouts.Chart": must be an object`
  `{"Chart": {"to": "One"}, "Chart": {"to": "One"}}` => `"layouts.Chart": appears twice`
  `{"One": {"to": "One"}}`                           => "the deck has no layout One"
  `{"Chart": {"to": "Chart"}}`                       => "the theme has no layout Chart"
}

fn pairs_fault(pairs: Str) -> Text {
  layouts_fault(`{"Chart": {"to": "One", "placeholders": ` + pairs + "}}")
}

test pairs_fault {
  `{"chart": "main", "source": null, "title": null}` => "none"
  `null`                                => `"layouts.Chart.placeholders": is null`
  `{"chart": null, "chart": "main"}`    => `"layouts.Chart.placeholders.chart": appears twice`
  `{"main": null}`                      => "layout Chart: it has no placeholder main"
  `{"chart": "middle"}`                 => "layout Chart: the theme's layout One has no placeholder middle"
  `{"chart": "main", "source": "main"}` => "layout Chart: both chart and source are sent to main"
  `{"source": "head"}`                  => "layout Chart: the caption placeholder source can't be sent to the title placeholder head"
}

// Returns the roles that a rule may send this one to.
fn allowed_targets(from: Role) -> List<Role> {
  rule = LayoutRule { to: "New", placeholders: Map.of_pairs([("a", "b")]) }
  Role.all.filter(
    to => rule.fault(layout_with([("a", from, middle)]), layout_with([("b", to, middle)])) is none
  )
}

test allowed_targets {
  :title    => [:title]
  :footer   => [:footer]
  :subtitle => [:subtitle, :body, :caption, :content]
  :caption  => [:subtitle, :body, :caption, :content]
  :body     => [:subtitle, :body, :caption, :content]
  :chart    => [:chart, :content]
  :content  => [:subtitle, :body, :caption, :chart, :content]
}
