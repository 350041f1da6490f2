// These tests run the real main on a simulated machine.
import server/scenarios {
  CommandResult, check_all_or_nothing, check_concurrent, read_file_bytes, run_command, write_file,
}
import ./theme { Placeholder }

const report_json: [u8] = embed "../samples/report.json"
const harbor_json: [u8] = embed "../samples/harbor.json"
const harbor_rules_json: [u8] = embed "../samples/harbor-rules.json"
const badges_json: [u8] = embed "../cases/badges.json"
const charts_json: [u8] = embed "../cases/charts.json"
const columns_json: [u8] = embed "../cases/columns.json"
const cove_json: [u8] = embed "../cases/cove.json"
const cove_moved_json: [u8] = embed "../cases/cove-moved.json"
const footers_json: [u8] = embed "../cases/footers.json"
const monthly_json: [u8] = embed "../cases/monthly.json"
const night_json: [u8] = embed "../cases/night.json"
const night_rules_json: [u8] = embed "../cases/night-rules.json"
const night_moved_json: [u8] = embed "../cases/night-moved.json"
const north_json: [u8] = embed "../cases/north.json"
const review_json: [u8] = embed "../cases/review.json"
const rows_json: [u8] = embed "../cases/rows.json"
const rows_layouts_json: [u8] = embed "../cases/rows-layouts.json"
const rows_pairs_json: [u8] = embed "../cases/rows-pairs.json"
const south_json: [u8] = embed "../cases/south.json"
const tags_json: [u8] = embed "../cases/tags.json"
const tags_rules_json: [u8] = embed "../cases/tags-rules.json"
const tags_moved_json: [u8] = embed "../cases/tags-moved.json"

fn packed(source: [u8]) -> List<u8> { deck_file.encode(json.decode_strict<Deck>(source)) }

fn with_tool(scene: fn()) {
  report = packed(report_json)
  harbor = packed(harbor_json)
  files: [(Str, [u8])] = [
    ("report.json", report_json),
    ("report.deck", report),
    ("harbor.deck", harbor),
  ]
  scenarios.run(main, autostart: false, files: files, scene)
}

fn refusal(exit_code: u8, message: Str) -> CommandResult {
  CommandResult { exit_code, stderr: "deckmove: {message}\n" }
}

test "a deck that's unpacked and packed again is the same file" with scenarios {
  with_tool(() => {
    expect run_command("pack report.json --out first.deck") == CommandResult {}
    write_file("again.json", run_command("unpack first.deck").stdout)
    expect run_command("pack again.json -o second.deck") == CommandResult {}
    expect read_file_bytes("first.deck") == packed(report_json)
    expect read_file_bytes("second.deck") == packed(report_json)
  })
}

table Mistake     | right: Str                    | wrong: Str                  | message: Str {
  unknown_layout  | `"layout": "Text"`            | `"layout": "Txet"`          | "slide 2: there's no layout Txet"
  unknown_name    | `{"name": "body"}`            | `{"name": "bdoy"}`          | "slide 2: its layout has no placeholder bdoy"
  wrong_content   | `"body": {"role": "body"}`    | `"body": {"role": "chart"}` | "slide 2: placeholder body isn't for that kind of content"
  unknown_field   | `"notes": "Sign`              | `"ntoes": "Sign`            | "ntoes"
  off_the_slide   | `"x": 630`                    | `"x": 730`                  | "must lie within the slide"
  clear_color     | `"#c00000"`                   | `"#c0000080"`               | "must be an opaque color"
  missing_value   | `41.5, 43`                    | `41.5`                      | "needs a value for each category"
  repeated_role   | `{"role": "caption", "style"` | `{"role": "title", "style"` | "has a role twice"
  repeated_layout | `"Text": {`                   | `"Cover": {`                | `line 23": appears twice`
}

test "pack says what's wrong, and writes nothing" with scenarios {
  mistake = each(Mistake.all)
  with_tool(() => {
    write_file("bad.json", report_json.replace(mistake.right, mistake.wrong))
    outcome = run_command("pack bad.json --out new.deck")
    expect outcome.exit_code == 1 and outcome.stderr.contains(mistake.message)
    expect read_file_bytes("new.deck") is none
  })
}

test "each kind of failure has its exit code" with scenarios {
  with_tool(() => {
    expect run_command("unpack report.json") == refusal(1, "report.json: this isn't a deck")
    expect run_command("unpack gone") == refusal(2, "gone: no such file or folder")
    expect run_command("pack report.json").exit_code == 2
    expect run_command("pack report.json --out gone/new.deck").exit_code == 3
  })
}

test "pack doesn't overwrite its input" with scenarios {
  with_tool(() => {
    expect run_command("pack report.json --out ./report.json")
      == refusal(2, "--out is one of the inputs")
    expect read_file_bytes("report.json") == report_json
  })
}

test "whatever fails, pack writes the whole deck or nothing" with scenarios {
  with_tool(() => check_all_or_nothing("pack report.json --out new.deck"))
}

fn saved_deck(name: Str) -> Deck {
  deck_file.decode(read_file_bytes(name) else panic("{name} wasn't written"))
}

test "move puts the report on the client's layouts, and lists what needs attention" with scenarios {
  with_tool(() => {
    expect run_command("move report.deck --theme harbor.deck --out new.deck") == CommandResult {
      stdout: """
        Slide 1: "Cover" -> "Opening"
          shape 2 ("December") is hard to read on its background
        Slide 3: "Chart and notes" -> "Two columns"
          shape 4 ("Source: site logs") has no placeholder, and stays where it was
        Moved 3 slides. 2 need attention.

        """,
    }

    moved = saved_deck("new.deck")
    expect moved.theme == saved_deck("harbor.deck").theme
    expect moved.slides.map(slide => slide.layout) == ["Opening", "One column", "Two columns"]
    expect moved.slides[2].shapes.map(shape => shape.placeholder_name() else "loose")
      == ["heading", "left", "right", "loose"]
  })
}

// Packs a deck and a theme, and moves the one onto the other as new.deck. cases/README.md says
// which go together.
fn pack_and_move(source: [u8], theme: [u8], rules: [u8]? = none, flags: Str = "") -> CommandResult {
  write_file("source.json", source)
  write_file("theme.json", theme)
  expect run_command("pack source.json --out source.deck") == CommandResult {}
  expect run_command("pack theme.json --out theme.deck") == CommandResult {}

  var command = "move source.deck --theme theme.deck --out new.deck"
  if not flags.is_empty() { command.add(" {flags}") }
  if rules is some(contents) {
    write_file("rules.json", contents)
    command.add(" --rules rules.json")
  }

  run_command(command)
}

test "a chart keeps a placeholder, though other layouts have room for footers or captions"
    with scenarios {
  with_tool(() => {
    expect pack_and_move(charts_json, north_json) == CommandResult {
      stdout: """
        Slide 1: "Chart" -> "Full chart"
          shape 3 ("Monthly report") has no placeholder, and stays where it was
        Slide 2: "Chart" -> "Full chart"
          shape 3 ("Monthly report") has no placeholder, and stays where it was
          shape 4 ("December") has no placeholder, and stays where it was
        Slide 3: "Chart" -> "Full chart"
          shape 3 ("Source: logs") has no placeholder, and stays where it was
          shape 4 ("All users") has no placeholder, and stays where it was
        Moved 4 slides. 3 need attention.

        """,
    }

    // A footer still decides between layouts that both have room for the text.
    expect saved_deck("new.deck").slides[3].layout == "Text and footer"
  })
}

test "hidden text, a grown overlap and an empty column are listed, but not their near misses"
    with scenarios {
  with_tool(() => {
    expect pack_and_move(review_json, south_json) == CommandResult {
      stdout: """
        Slide 1: "Head" -> "Heading"
          shape 1 ("Costs margin 40%") has hidden text that now shows
        Slide 5: "Head" -> "Heading"
          shape 2 ("Draft") now overlaps shape 1 ("Plans")
        Slide 6: "Head" -> "Heading"
          shape 2 ("Draft") now overlaps shape 1 ("Plans")
        Slide 9: "Sourced" -> "Pair"
          placeholder "right" is empty
        Moved 10 slides. 4 need attention.

        """,
    }

    // The text that now shows has kept its color.
    expect saved_deck("new.deck").slides[0].shapes[0].content
      == saved_deck("source.deck").slides[0].shapes[0].content
    expect run_command("move source.deck --theme source.deck --out new.deck")
      == CommandResult { stdout: "Moved 10 slides. 0 need attention.\n" }
  })
}

test "--drop-unused-layouts keeps the layouts in use, or all if there are no slides"
    with scenarios {
  with_tool(() => {
    expect run_command("move report.deck -t harbor.deck -o a --drop-unused-layouts").exit_code == 0
    expect saved_deck("a").theme.layouts.keys() == ["Opening", "One column", "Two columns"]
    expect run_command("move harbor.deck -t report.deck -o b --drop-unused-layouts").exit_code == 0
    expect saved_deck("b") == Deck { theme: saved_deck("report.deck").theme }
  })
}

test "move doesn't overwrite the deck or the theme" with scenarios {
  with_tool(() => {
    expect run_command("move report.deck -t harbor.deck -o ./{each("report", "harbor")}.deck")
      == refusal(2, "--out is one of the inputs")
    expect read_file_bytes("report.deck") == packed(report_json)
    expect read_file_bytes("harbor.deck") == packed(harbor_json)
  })
}

test "the sample rules settle both slides that the report had listed" with scenarios {
  with_tool(() => {
    write_file("rules.json", harbor_rules_json)
    expect run_command("move report.deck --theme harbor.deck --rules rules.json --out new.deck")
      == CommandResult { stdout: "Moved 3 slides. 0 need attention.\n" }
    expect saved_deck("new.deck").slides[2].shapes[3].style.size == 10.5
  })
}

test "rules that are empty change nothing" with scenarios {
  with_tool(() => {
    write_file("rules.json", "\{}")
    expect run_command("move report.deck -t harbor.deck --rules rules.json -o with.deck")
      == run_command("move report.deck -t harbor.deck -o without.deck")
    expect saved_deck("with.deck") == saved_deck("without.deck")
  })
}

test "the rules are an input, which has to be there and isn't overwritten" with scenarios {
  rules = each("\{}", "not JSON")
  with_tool(() => {
    expect run_command("move report.deck -t harbor.deck --rules gone -o new.deck")
      == refusal(2, "gone: no such file or folder")
    expect read_file_bytes("new.deck") is none

    write_file("rules.json", rules)
    expect run_command("move report.deck -t harbor.deck --rules rules.json -o ./rules.json")
      == refusal(2, "--out is one of the inputs")
    expect read_file_bytes("rules.json") == rules.bytes
  })
}

fn given_twice(option: Str) -> CommandResult { refusal(2, "{option} was given twice (see --help)") }

test "a second --rules is refused, and the first isn't overwritten" with scenarios {
  second = each("first.json", "second.json")
  out = each("first.json", "new.deck")
  with_tool(() => {
    for name in ["first.json", "second.json"] { write_file(name, "\{}") }
    command = "move report.deck -t harbor.deck --rules first.json --rules={second} --out {out}"
    expect run_command(command) == given_twice("--rules")
    expect read_file_bytes("first.json") == "\{}".bytes
    expect read_file_bytes("new.deck") is none
  })
}

test "a second --theme is refused in any spelling, and the first isn't overwritten" with scenarios {
  first = each("-t ", "-t", "--theme ", "--theme=") + "harbor.deck"
  second = each("-t ", "--theme ") + each("harbor.deck", "report.deck")
  with_tool(() => {
    expect run_command("move report.deck {first} {second} -o harbor.deck") == given_twice("--theme")
    expect read_file_bytes("harbor.deck") == packed(harbor_json)
  })
}

test "a second --out is refused in any spelling, and nothing is written" with scenarios {
  command = each("pack report.json", "move report.deck -t harbor.deck")
  outs = "{each("-o", "--out")} a.deck {each("-o", "--out")} {each("a", "b")}.deck"
  with_tool(() => {
    expect run_command("{command} {outs}") == given_twice("--out")
    expect read_file_bytes("a.deck") is none and read_file_bytes("b.deck") is none
  })
}

test "--drop-unused-layouts may be given twice" with scenarios {
  command = "move report.deck -t harbor.deck -o new.deck --drop-unused-layouts"
  with_tool(() => {
    expect run_command("{command} --drop-unused-layouts") == run_command(command)
  })
}

test "rules with a fault are refused by name, and an earlier output is left alone" with scenarios {
  with_tool(() => {
    write_file("rules.json", `{"fonts": {"Times New Roman": 12}}`)
    write_file("new.deck", "last month")
    expect run_command("move report.deck -t harbor.deck --rules rules.json -o new.deck")
      == refusal(1, `rules.json: "fonts.Times New Roman": must be a string`)
    expect read_file_bytes("new.deck") == "last month".bytes
  })
}

test "a slide on a named layout goes where it's sent, however poorly that fits" with scenarios {
  with_tool(() => {
    write_file("rules.json", `{"layouts": {"Text": {"to": "Blank"}}}`)
    command = "move report.deck -t harbor.deck --rules rules.json -o new.deck --drop-unused-layouts"
    expect run_command(command).stdout.contains("""
      Slide 2: "Text" -> "Blank"
        shape 1 ("Highlights") has no placeholder, and stays where it was
      """)

    moved = saved_deck("new.deck")
    expect moved.slides.map(slide => slide.layout) == ["Opening", "Blank", "Two columns"]
    expect moved.theme.layouts.keys() == ["Opening", "Two columns", "Blank"]
  })
}

test "a rule is checked though no slide uses its layout" with scenarios {
  with_tool(() => {
    write_file("rules.json", `{"layouts": {"Blank": {"to": "Empty"}}}`)
    expect run_command("move harbor.deck -t report.deck --rules rules.json -o new.deck")
      == refusal(1, "rules.json: the theme has no layout Empty")
    expect read_file_bytes("new.deck") is none
  })
}

test "rules of every kind settle a deck, and a later refusal leaves it alone" with scenarios {
  with_tool(() => {
    expect pack_and_move(monthly_json, night_json, night_rules_json)
      == CommandResult { stdout: "Moved 4 slides. 0 need attention.\n" }
    expect pack_and_move(
      monthly_json,
      night_json,
      `{"layouts": {"Chart": {"to": "One", "placeholders": {"chart": "middle"}}}}`,
    ) == refusal(1, "rules.json: layout Chart: the theme's layout One has no placeholder middle")
    expect pack_and_move(
      monthly_json,
      night_json,
      `{"layouts": {"Cover": {"to": "One", "placeholders": {"sub": "head"}}}}`,
    )
      == refusal(
        1,
        "rules.json: layout Cover: the subtitle placeholder sub can't be sent to the title placeholder head",
      )
    expect read_file_bytes("new.deck") == packed(night_moved_json)
  })
}

test "what the rules didn't ask for is listed, even if it came of them" with scenarios {
  rules = """
    \{"layouts": \{"Chart": \{"to": "Pair", "placeholders": \{"source": "b"}},
                 "Two": \{"to": "Words", "placeholders": \{"left": "text"}}},
     "loose": ["caption"],
     "colors": \{"#003366": "#202830"}}
    """
  with_tool(() => {
    expect pack_and_move(monthly_json, night_json, rules) == CommandResult {
      stdout: """
        Slide 1: "Text" -> "One"
          shape 3 ("December") has no placeholder, and stays where it was
          shape 2 ("Visits rose 12%, and costs fel...") is hard to read on its background
        Slide 2: "Chart" -> "Pair"
          shape 4 ("December") has no placeholder, and stays where it was
          shape 2 (bar chart) has less than half the room that it had
        Slide 3: "Two" -> "Words"
          shape 2 (bar chart) has no placeholder, and stays where it was
          shape 3 ("Search led") went from a content placeholder to a subtitle placeholder
          placeholder "text" is empty
        Moved 4 slides. 3 need attention.

        """,
    }
  })
}

test "sizes make loose footers and captions fit, and a later refusal leaves the deck alone"
    with scenarios {
  layouts = `"layouts": {"Chart": {"to": "Plain", "placeholders": {"source": null, "foot": null}}}`
  sizes = `"sizes": {"footer": 9, "caption": 10.5, "subtitle": 14}`
  with_tool(() => {
    expect pack_and_move(footers_json, cove_json, "\{{layouts}}") == CommandResult {
      stdout: """
        Slide 1: "Chart" -> "Plain"
          shape 3 ("Source: site logs") may have more text than fits
          shape 4 ("December") may have more text than fits
        Slide 2: "Text" -> "Signed"
          shape 4 ("Figures are rounded") may have more text than fits
        Moved 2 slides. 2 need attention.

        """,
    }

    expect pack_and_move(footers_json, cove_json, "\{{layouts}, {sizes}}")
      == CommandResult { stdout: "Moved 2 slides. 0 need attention.\n" }
    expect pack_and_move(footers_json, cove_json, `{"sizes": {"footnote": 9}}`)
      == refusal(1, "rules.json: sizes: footnote isn't a role")
    expect pack_and_move(footers_json, cove_json, `{"sizes": {"footer": 9, "caption": 0}}`)
      == refusal(1, "rules.json: sizes: caption must be more than 0")
    expect read_file_bytes("new.deck") == packed(cove_moved_json)
  })
}

test "a size that's too large is listed, and so is a sized shape with no placeholder"
    with scenarios {
  rules = `{"layouts": {"Chart": {"to": "Plain"}}, "sizes": {"footer": 24, "caption": 12}}`
  with_tool(() => {
    expect pack_and_move(footers_json, cove_json, rules) == CommandResult {
      stdout: """
        Slide 1: "Chart" -> "Plain"
          shape 3 ("Source: site logs") has no placeholder, and stays where it was
          shape 4 ("December") has no placeholder, and stays where it was
          shape 4 ("December") may have more text than fits
        Moved 2 slides. 1 needs attention.

        """,
    }
  })
}

fn places_on(slide_number: Int) -> List<Text> {
  saved_deck("new.deck").slides[slide_number - 1].shapes
    .map(shape => Text(shape.placeholder_name() else "loose"))
}

// The list ends with these lines whether or not the rules name pairs.
const overflows_and_labels = """
  Slide 6: "Short" -> "Large"
    shape 1 ("Visits rose in every region th...") may have more text than fits
  Slide 7: "High" -> "Low"
    shape 1 ("Visits rose in every region th...") may have more text than fits
  Slide 8: "Chart" -> "Wide chart"
    shape 2 ("Record month") was left behind by shape 1 (bar chart)
  Slide 9: "Chart" -> "Wide chart"
    shape 2 ("Half on") was left behind by shape 1 (bar chart)
  Moved 13 slides. 5 need attention.

  """

test "headings keep their text, and swaps, overflow and stranded labels are listed" with scenarios {
  swap = """
    Slide 3: "Chart and text" -> "Text and chart"
      shape 4 ("More search ads") has changed places with shape 2 (bar chart)

    """
  with_tool(() => {
    expect pack_and_move(columns_json, rows_json, rows_layouts_json)
      == CommandResult { stdout: swap + overflows_and_labels }
    expect places_on(1) == ["top head", "top", "bottom head", "bottom"]
    expect places_on(2) == ["top", "bottom"]
    expect places_on(4) == ["left head", "left", "right head", "right"]
    expect saved_deck("new.deck").slides[7].shapes[1]
      == saved_deck("source.deck").slides[7].shapes[1]
    expect run_command("move source.deck --theme source.deck --out new.deck")
      == CommandResult { stdout: "Moved 13 slides. 0 need attention.\n" }
  })
}

test "named pairs outrank reading order, and their swap is listed if only one is named"
    with scenarios {
  swap = """
    Slide 2: "Columns" -> "Plain rows"
      shape 2 ("Second") has changed places with shape 1 ("First")

    """
  with_tool(() => {
    expect pack_and_move(columns_json, rows_json, rows_pairs_json)
      == CommandResult { stdout: swap + overflows_and_labels }
    expect places_on(1) == ["bottom head", "bottom", "top head", "top"]
    expect places_on(2) == ["bottom", "top"]
  })
}

test "a tie, a blank shape, deliberate sizes and wide characters move as NOTES.md says"
    with scenarios {
  with_tool(() => {
    expect pack_and_move(badges_json, tags_json, tags_rules_json, "--drop-unused-layouts")
      == CommandResult {
        stdout: """
          Slide 3: "Sourced" -> "Plain"
            shape 2 ("Site logs") went from a caption placeholder to a body placeholder
          Slide 5: "Badge" -> "Tag"
            shape 1 ("売売売売売売") may have more text than fits
          Slide 7: "Badge" -> "Tag"
            shape 1 ("👍🏽👍🏽👍🏽") may have more text than fits
          Moved 7 slides. 3 need attention.

          """,
      }

    expect read_file_bytes("new.deck") == packed(tags_moved_json)
  })
}

test "a flaw in the JSON, or a theme that isn't a deck, leaves the earlier deck alone"
    with scenarios {
  var twice = json.decode_strict<Deck>(badges_json)
  twice.slides[1].shapes[1] = twice.slides[1].shapes[0]
  with_tool(() => {
    expect pack_and_move(badges_json, tags_json).exit_code == 0
    earlier = read_file_bytes("new.deck")
    write_file("twice.json", json.encode(twice))
    expect run_command("pack twice.json --out new.deck")
      == refusal(1, "twice.json: slide 2: two shapes are in placeholder body")
    expect run_command("move source.deck --theme theme.json --out new.deck")
      == refusal(1, "theme.json: this isn't a deck")
    expect read_file_bytes("new.deck") == earlier
  })
}

test "a deck with no slides gets all of the theme's layouts, and an empty list" with scenarios {
  with_tool(() => {
    expect pack_and_move(tags_json, badges_json, flags: "--drop-unused-layouts")
      == CommandResult { stdout: "Moved 0 slides. 0 need attention.\n" }
    expect saved_deck("new.deck") == Deck { theme: saved_deck("theme.deck").theme }
  })
}

test "a damaged theme is refused, and an earlier output is left alone" with scenarios {
  with_tool(() => {
    write_file("cut.deck", packed(harbor_json)[..100])
    write_file("new.deck", "last month")
    expect run_command("move report.deck -t cut.deck -o new.deck")
      == refusal(1, "cut.deck: this deck is damaged")
    expect read_file_bytes("new.deck") == "last month".bytes
  })
}

test "a deck with a right checksum and a flaw is refused, as the deck or the theme" with scenarios {
  var flawed = json.decode_strict<Deck>(report_json)
  flawed.slides[1].shapes[1] = flawed.slides[1].shapes[0]
  inputs = each("bad.deck -t harbor.deck", "report.deck -t bad.deck")
  with_tool(() => {
    write_file("bad.deck", deck_file.encode(flawed))
    expect run_command("move {inputs} -o new.deck")
      == refusal(1, "bad.deck: slide 2: two shapes are in placeholder title")
    expect read_file_bytes("new.deck") is none
  })
}

test "a move whose layouts are too large to match writes nothing" with scenarios {
  var huge = json.decode_strict<Deck>(report_json)
  for at in 0..100_000 {
    huge.theme.layouts["Cover"].placeholders["{at}"] = Placeholder { role: :body }
  }

  with_tool(() => {
    write_file("huge.deck", deck_file.encode(huge))
    expect run_command("move huge.deck -t huge.deck -o new.deck")
      == refusal(1, "a layout has too many placeholders to match")
    expect read_file_bytes("new.deck") is none
  })
}

test "no list is printed if the deck couldn't be saved" with scenarios {
  with_tool(() => {
    outcome = run_command("move report.deck -t harbor.deck -o gone/new.deck")
    expect outcome.exit_code == 3 and outcome.stdout == ""
  })
}

test "whatever fails, move leaves the earlier output or the whole new one" with scenarios {
  with_tool(() => {
    write_file("new.deck", "last month")
    check_all_or_nothing("move report.deck -t harbor.deck -o new.deck")
  })
}

test "two moves to one file act as if one ran after the other" with scenarios {
  with_tool(
    () => check_concurrent(
      "move report.deck -t harbor.deck -o new.deck",
      "move report.deck -t report.deck -o new.deck",
    )
  )
}
