import ./deck { Binding, Run, Shape }
import ./fixtures {
  black, bottom, gray, layout_with, left, loose_shape, middle, move_one_slide, red, right,
  sales_chart, shape_in, top, white, words,
}
import ./style { Color, Points, Style }
import ./theme { Extent, Frame, Layout, Offset, Placeholder }

fn concerns_of(
  old_layout: Layout,
  shapes: List<Shape>,
  new_layout: Layout,
  background: Color? = none,
  rules: Str = "\{}",
) -> List<Concern> {
  parsed = Rules.parse(rules)
  (before, after) = move_one_slide(old_layout, shapes, new_layout, background, parsed)
  review(before, after, parsed)[0]
}

fn only_body() -> Layout { layout_with([("text", :body, middle)]) }

fn only_content(color: Color) -> Layout {
  placeholder = Placeholder { role: :content, style: Style { color } }
  Layout { placeholders: Map.of_pairs([("any", placeholder)]) }
}

fn chart_and_text(role: Role, graph: Frame, text: Frame) -> Layout {
  layout_with([("graph", :chart, graph), ("text", role, text)])
}

fn chart_with(text: Str) -> List<Shape> {
  [shape_in("graph", sales_chart()), shape_in("text", words(text))]
}

fn colored(text: Str, color: Color) -> Run { Run { text, style: Style { color } } }

fn sending(pairs: Str, loose: Str = "[]") -> Text {
  `{"layouts": {"Old": {"to": "New", "placeholders": ` + pairs + `}}, "loose": ` + loose + "}"
}

// A frame on a grid of five by five cells, by any two of its columns and any two of its rows.
type Line = Int where 0 <= it < 5
data Block { columns: (Line, Line), rows: (Line, Line) }

fn Block.frame(self) -> Frame {
  Frame {
    x: 200 * min(@columns.0, @columns.1),
    y: 200 * min(@rows.0, @rows.1),
    width: 200 * ((@columns.0 - @columns.1).abs() + 1),
    height: 200 * ((@rows.0 - @rows.1).abs() + 1),
  }
}

fn Block.cells(self) -> Set<(Int, Int)> {
  var cells = Set<(Int, Int)>()
  for column in min(@columns.0, @columns.1)..=max(@columns.0, @columns.1) {
    for row in min(@rows.0, @rows.1)..=max(@rows.0, @rows.1) { cells.add((column, row)) }
  }

  cells
}

test "a slide that fits needs no attention" {
  new_layout = layout_with([("any", :content, middle), ("foot", :footer, bottom)])
  expect concerns_of(only_body(), [shape_in("text", words("Up"))], new_layout) == []
}

// --- No placeholder, or one of another role ---

test "text and charts that get no placeholder are listed, but a blank shape isn't" {
  old_layout =
    layout_with([("title", :title, top), ("text", :body, left), ("graph", :chart, right)])
  shapes = [
    shape_in("title", words("Sales")),
    shape_in("text", words(" ")),
    shape_in("graph", sales_chart()),
  ]
  expect concerns_of(old_layout, shapes, Layout {}) == [:unplaced(0), :unplaced(2)]
}

test "text that takes another role is listed" {
  expect concerns_of(
    layout_with([("sub", :subtitle, middle)]),
    [shape_in("sub", words("May"))],
    only_body(),
  ) == [:role_changed(0, :subtitle, :body)]
}

test "a shape whose role is loose isn't listed for that, but for whatever comes of it" {
  old_layout =
    layout_with([("title", :title, top), ("text", :body, left), ("note", :caption, right)])
  shapes = [
    shape_in("title", words("Sales")),
    shape_in("text", words("Up")),
    shape_in("note", words("May")),
  ]
  rules = `{"loose": ["caption"]}`
  expect concerns_of(old_layout, shapes, old_layout, rules: rules) == [:left_empty("note")]
  expect concerns_of(old_layout, shapes, only_body(), rules: rules)
    == [:unplaced(0), :overlap(2, 1)]
}

test "a null and a named pair aren't listed, but the same things are if the pairing did them" {
  old_layout = layout_with([("title", :title, top), ("sub", :subtitle, middle)])
  shapes = [shape_in("title", words("Sales")), shape_in("sub", words("May"))]
  expect concerns_of(old_layout, shapes, only_body(), rules: sending(`{"title": null}`))
    == [:role_changed(1, :subtitle, :body)]
  expect concerns_of(old_layout, shapes, only_body(), rules: sending(`{"sub": "text"}`))
    == [:unplaced(0)]
}

test "a shape that's sent where it can't be held is listed unless it's blank, even if its role is loose" {
  loose = each("[]", `["content"]`)
  old_layout = layout_with([("any", :content, middle)])
  rules = sending(`{"any": "text"}`, loose)
  expect concerns_of(old_layout, [shape_in("any", words("Up"))], only_body(), rules: rules) == []
  expect concerns_of(old_layout, [shape_in("any", sales_chart())], only_body(), rules: rules)
    == [:unplaced(0), :left_empty("text")]

  only_chart = layout_with([("text", :chart, middle)])
  expect concerns_of(old_layout, [shape_in("any", words("Up"))], only_chart, rules: rules)
    == [:unplaced(0), :left_empty("text")]
  expect concerns_of(old_layout, [shape_in("any", words(" "))], only_chart, rules: rules) == []
}

// --- Overlap ---

test "an overlap is listed only if it's new" {
  shapes = [shape_in("text", words("Up")), loose_shape(right, sales_chart())]
  narrow = layout_with([("text", :body, left)])
  touching = layout_with([("text", :body, Frame { ..left, width: right.x - left.x })])
  expect concerns_of(narrow, shapes, only_body()) == [:overlap(1, 0)]
  expect concerns_of(narrow, shapes, touching) == []
  expect concerns_of(only_body(), shapes, only_body()) == []
}

test "a box that touched the title is listed when a taller title covers it" {
  box = Frame { x: 700, y: 149, width: 200, height: 50 }
  shapes = [shape_in("title", words("Plans")), loose_shape(box, words("Draft"))]
  taller = layout_with([("title", :title, Frame { ..top, height: 150 })])
  expect concerns_of(layout_with([("title", :title, top)]), shapes, taller) == [:overlap(1, 0)]
}

test "an overlap is listed from when its share grows by exactly a tenth" {
  // The title's edge goes from 10 to 60 thousandths into the box, which is 2% to 12% of 500.
  old_layout = layout_with([("title", :title, top)])
  taller = layout_with([("title", :title, Frame { ..top, height: 150 })])
  title = shape_in("title", words("Plans"))
  box = Frame { x: 700, y: 140, width: 100, height: 500 }
  expect concerns_of(old_layout, [title, loose_shape(box, words("Draft"))], taller)
    == [:overlap(1, 0)]

  longer = loose_shape(Frame { ..box, height: 501 }, words("Draft"))
  expect concerns_of(old_layout, [title, longer], taller) == []
}

test "the first shape behind is named, whether its overlap grew or is new" {
  grown = loose_shape(Frame { x: 470, y: 200, width: 100, height: 100 }, words("Grown"))
  new = loose_shape(Frame { x: 800, y: 200, width: 100, height: 100 }, words("New"))
  same = loose_shape(Frame { x: 50, y: 200, width: 100, height: 100 }, words("Same"))
  (first, second) = each((grown, new), (new, grown))
  shapes = [same, first, second, shape_in("text", words("Up"))]
  expect concerns_of(layout_with([("text", :body, left)]), shapes, only_body()) == [:overlap(3, 1)]
}

test "a shape is listed with just the first that it newly overlaps, and blank ones don't count" {
  upper = Frame { ..right, height: 100 }
  shapes = [
    loose_shape(right, words(" ")),
    loose_shape(upper, words("First")),
    loose_shape(right, words("Second")),
    shape_in("text", words("Up")),
  ]
  expect concerns_of(layout_with([("text", :body, left)]), shapes, only_body()) == [:overlap(3, 1)]
}

// Any block's number of cells divides this, so shares are whole numbers of these parts.
const parts_in_whole = 3600

fn parts_shared(first: Block, second: Block) -> Int {
  common = first.cells().intersection(second.cells()).size
  parts_in_whole * common / min(first.cells().size, second.cells().size)
}

test "two shapes are listed just when they begin to share cells, or share a tenth more" (
  was: (Block, Block),
  now: (Block, Block),
) {
  old_layout = layout_with([("title", :title, was.0.frame()), ("text", :body, was.1.frame())])
  new_layout = layout_with([("title", :title, now.0.frame()), ("text", :body, now.1.frame())])
  shapes = [shape_in("title", words("Up")), shape_in("text", words("Up"))]
  before = parts_shared(was.0, was.1)
  after = parts_shared(now.0, now.1)
  expect concerns_of(old_layout, shapes, new_layout).has(:overlap(1, 0))
    == ((before == 0 and after > 0) or after - before >= parts_in_whole / 10)
}

// --- Changing places ---

// They share no cell, and one of the first's is straight above one of the second's, or to its left.
fn leads(first: Block, second: Block) -> Bool {
  not first.cells().has_any(second.cells())
    and first.cells()
      .any(a => second.cells().any(b => (a.0 == b.0 and a.1 < b.1) or (a.1 == b.1 and a.0 < b.0)))
}

test "two shapes change places just when the cells of one came before the other's, and now after" (
  was: (Block, Block),
  now: (Block, Block),
) {
  old_layout = chart_and_text(:body, was.0.frame(), was.1.frame())
  new_layout = chart_and_text(:body, now.0.frame(), now.1.frame())
  expect concerns_of(old_layout, chart_with("Up"), new_layout).has(:changed_places(1, 0))
    == ((leads(was.0, was.1) and leads(now.1, now.0))
      or (leads(was.1, was.0) and leads(now.0, now.1)))
}

test "titles, captions, footers, and blank or loose shapes don't change places" {
  role = each(Role.title, :subtitle, :body, :caption, :footer, :content)
  old_layout = chart_and_text(role, left, right)
  mirrored = chart_and_text(role, right, left)
  expect concerns_of(old_layout, chart_with("Up"), mirrored)
    == if role is :title | :caption | :footer { [] } else { [:changed_places(1, 0)] }
  expect concerns_of(old_layout, chart_with(" "), mirrored) == []

  above = layout_with([("graph", :chart, Frame { ..right, y: 0, height: 200 })])
  below = layout_with([("graph", :chart, Frame { ..right, y: 900, height: 100 })])
  expect concerns_of(
    above,
    [shape_in("graph", sales_chart()), loose_shape(right, words("Up"))],
    below,
  ) == []
}

test "it's the old role that counts in changing places, and a dragged shape's own frame" {
  expect concerns_of(
    chart_and_text(:body, left, right),
    chart_with("Up"),
    chart_and_text(:caption, right, left),
  ) == [:role_changed(1, :body, :caption), :changed_places(1, 0)]
  expect concerns_of(
    chart_and_text(:caption, left, right),
    chart_with("Up"),
    chart_and_text(:body, right, left),
  ) == [:role_changed(1, :caption, :body)]

  dragged = Shape {
    place: :placeholder(Binding { name: "text", frame: bottom }),
    content: words("Up"),
  }

  shapes = [shape_in("graph", sales_chart()), dragged]
  expect concerns_of(chart_and_text(:body, left, right), shapes, chart_and_text(:body, right, left))
    == []
}

test "shapes that change places are listed unless the rules name both" {
  old_layout = chart_and_text(:body, left, right)
  mirrored = chart_and_text(:body, right, left)
  one = sending(each(`{"graph": "graph"}`, `{"text": "text"}`))
  both = sending(`{"graph": "graph", "text": "text"}`)
  expect concerns_of(old_layout, chart_with("Up"), mirrored, rules: one) == [:changed_places(1, 0)]
  expect concerns_of(old_layout, chart_with("Up"), mirrored, rules: both) == []
}

test "a shape is listed with the first that it changed places with, between overlap and contrast" {
  old_layout = layout_with([("a", :chart, left), ("b", :subtitle, top), ("c", :body, right)])
  new_layout = Layout {
    ..layout_with([("a", :chart, right), ("b", :subtitle, bottom), ("c", :body, left)]),
    background: black,
  }

  light = Style { color: red }
  shapes = [
    Shape { ..loose_shape(Frame { ..left, y: 160, height: 60 }, words("Note")), style: light },
    Shape { ..shape_in("b", words("May")), style: light },
    Shape { ..shape_in("a", sales_chart()), style: light },
    shape_in("c", words("Up")),
  ]
  expect concerns_of(old_layout, shapes, new_layout)
    == [:changed_places(2, 1), :overlap(3, 0), :changed_places(3, 1), :low_contrast(3)]
}

// --- Labels that are left behind ---

fn only_graph(frame: Frame) -> Layout { layout_with([("graph", :chart, frame)]) }

test "text is left behind just when it stays, and half of its cells were on a chart that doesn't" (
  graph: (Block, Block),
  label: (Block, Block),
  stays: (Bool, Bool),
) {
  new_graph = if stays.0 { graph.0 } else { graph.1 }
  new_label = if stays.1 { label.0 } else { label.1 }
  old_layout = chart_and_text(:caption, graph.0.frame(), label.0.frame())
  new_layout = chart_and_text(:caption, new_graph.frame(), new_label.frame())
  cells = label.0.cells()
  expect concerns_of(old_layout, chart_with("Up"), new_layout).has(:left_behind(1, 0))
    == (new_label.cells() == cells
      and new_graph.cells() != graph.0.cells()
      and cells.intersection(graph.0.cells()).size >= cells.difference(graph.0.cells()).size)
}

test "text is left behind from exactly half, by the least change, unless it's blank or a chart" {
  half_on = Frame { x: 400, y: 220, width: 160, height: 60 }
  nudged = only_graph(each(Frame { ..left, y: 201 }, Frame { ..left, height: 699 }))
  graph = shape_in("graph", sales_chart())
  expect concerns_of(only_graph(left), [graph, loose_shape(half_on, words("Up"))], nudged)
    == [:left_behind(1, 0)]

  other = each(
    loose_shape(Frame { ..half_on, x: 401 }, words("Up")),
    loose_shape(half_on, words(" ")),
    loose_shape(half_on, sales_chart()),
  )

  expect concerns_of(only_graph(left), [graph, other], nudged) == []
}

test "the first chart that moved is named, in front or behind, even if the rules moved it" {
  old_layout = layout_with([("a", :chart, left), ("b", :chart, left), ("c", :chart, left)])
  new_layout = layout_with([("a", :chart, left), ("b", :chart, right), ("c", :chart, right)])
  label = loose_shape(Frame { ..left, height: 100 }, words("Up"))
  charts = ["a", "b", "c"].map(name => shape_in(name, sales_chart()))
  rules = sending(`{"a": "a", "b": "b", "c": "c"}`)
  expect concerns_of(old_layout, charts + [label], new_layout, rules: rules) == [:left_behind(3, 1)]
  expect concerns_of(old_layout, [label] + charts, new_layout, rules: rules) == [:left_behind(0, 2)]
}

test "being left behind comes between changing places and contrast" {
  label = Frame { x: 300, y: 400, width: 100, height: 100 }
  old_layout =
    layout_with([("sub", :subtitle, top), ("graph", :chart, left), ("text", :body, label)])
  new_layout = Layout {
    ..layout_with([
      ("sub", :subtitle, Frame { ..left, y: 600, height: 100 }),
      ("graph", :chart, right),
      ("text", :body, label),
    ]),
    background: black,
  }

  shapes = [shape_in("sub", words("May"))] + chart_with("Up")
  expect concerns_of(old_layout, shapes, new_layout).last_items(3)
    == [:changed_places(2, 0), :left_behind(2, 1), :low_contrast(2)]
}

// --- Contrast ---

test "text that has faded into its background is listed, unless it was as faint before" {
  dark = Layout { ..only_body(), background: black }
  expect concerns_of(only_body(), [shape_in("text", words("Up"))], dark) == [:low_contrast(0)]

  hidden = Shape { ..shape_in("text", words("Up")), style: Style { color: white } }
  expect concerns_of(only_body(), [hidden], only_body()) == []
}

test "text and charts are faint from just under a contrast of 3" {
  shapes = [shape_in("any", each(words("Up"), sales_chart()))]

  // On white, these grays have contrasts of 3.03 and 2.995.
  expect concerns_of(only_content(black), shapes, only_content(gray(0x94))) == []
  expect concerns_of(only_content(black), shapes, only_content(gray(0x95))) == [:low_contrast(0)]
}

test "contrast is measured against the slide's own background, before and after" {
  shapes = [shape_in("any", words("Up"))]
  light_text = only_content(white)
  dark_text = only_content(black)
  expect concerns_of(light_text, shapes, dark_text, background: gray(0x20)) == [:low_contrast(0)]
  expect concerns_of(dark_text, shapes, light_text, background: gray(0x20)) == []
  expect concerns_of(dark_text, shapes, dark_text, background: gray(0x20)) == []
}

test "a run that was fainter before doesn't hide that another has faded" {
  runs = [Run { text: "Sales " }, Run { text: "draft", style: Style { color: gray(0xf0) } }]
  dark = Layout { ..only_body(), background: gray(0x30) }
  expect concerns_of(only_body(), [shape_in("text", :text(runs))], dark) == [:low_contrast(0)]
}

// --- Hidden text ---

test "hidden text is listed once if it shows, however faintly, and only an exact match is hidden" {
  background = each(black, gray(0xfe))
  old_layout = only_content(red)
  new_layout = Layout { ..old_layout, background }
  hidden = [shape_in("any", :text([colored("margin", white), colored("40%", white)]))]
  expect concerns_of(old_layout, hidden, new_layout) == [:hidden_text_shows(0)]

  dark = Layout { ..old_layout, background: black }
  faint = [shape_in("any", :text([colored("margin", gray(0xfe))]))]
  blank = [shape_in("any", :text([Run { text: "Costs" }, colored(" ", white)]))]
  expect concerns_of(old_layout, each(faint, blank), dark) == []
}

test "text and a chart's labels are hidden by an inherited color too" {
  shapes = [shape_in("any", each(words("Up"), sales_chart()))]
  expect concerns_of(only_content(white), shapes, only_content(black)) == [:hidden_text_shows(0)]
}

test "hidden text is listed if a replaced color shows it" {
  shapes = [shape_in("text", :text([colored("margin", white)]))]
  rules = `{"colors": {"white": "black"}}`
  expect concerns_of(only_body(), shapes, only_body(), rules: rules) == [:hidden_text_shows(0)]
}

test "text isn't listed while it stays hidden, on the slide's own background or in new colors" {
  dark = Layout { ..only_content(black), background: black }
  hidden = [shape_in("any", :text([colored("margin", red)]))]
  expect concerns_of(only_content(black), hidden, dark, background: red) == []
  expect concerns_of(only_content(white), [shape_in("any", words("Up"))], dark) == []
}

test "a run that shows is listed though another is now hidden, between contrast and fit" {
  runs = [colored("Up\n".repeat(8), white), Run { text: "Sales" }]
  small = Layout { ..layout_with([("text", :body, top)]), background: black }
  expect concerns_of(only_body(), [shape_in("text", :text(runs))], small)
    == [:low_contrast(0), :hidden_text_shows(0), :text_overflows(0)]

  labels = Shape { ..shape_in("any", sales_chart()), style: Style { color: white } }
  strip = Layout { ..layout_with([("any", :chart, top)]), background: black }
  expect concerns_of(only_content(black), [labels], strip)
    == [:hidden_text_shows(0), :chart_shrank(0)]
}

// --- Room for text and charts ---

test "a smaller frame is listed if the text overflows, or the chart loses over half its room" {
  large = layout_with([("any", :content, middle)])
  small = layout_with([("any", :content, top)])
  long = [shape_in("any", words("Up\n".repeat(8)))]
  expect concerns_of(large, long, small) == [:text_overflows(0)]
  expect concerns_of(small, long, small) == []
  expect concerns_of(large, [shape_in("any", words("Up"))], small) == []
  expect concerns_of(large, [shape_in("any", sales_chart())], small) == [:chart_shrank(0)]
}

test "a chart is listed from just under half its old area" {
  shapes = [shape_in("graph", sales_chart())]
  whole = layout_with([("graph", :chart, middle)])
  half = layout_with([("graph", :chart, Frame { ..middle, width: 450 })])
  less = layout_with([("graph", :chart, Frame { ..middle, width: 449 })])
  expect concerns_of(whole, shapes, half) == []
  expect concerns_of(whole, shapes, less) == [:chart_shrank(0)]
}

test "text overflows in any script, and with any kind of line break" {
  // This holds four lines, each of 96 Latin letters or 48 Japanese characters.
  short = layout_with([("text", :body, Frame { ..middle, height: 170 })])
  text = each("売".repeat(300), "Up\r".repeat(12), "Up\u{b}".repeat(12), "Up\u{2028}".repeat(12))
  expect concerns_of(only_body(), [shape_in("text", words(text))], short) == [:text_overflows(0)]
}

fn sized(size: Points, frame: Frame) -> Layout {
  placeholder = Placeholder { role: :body, frame, style: Style { size } }
  Layout { placeholders: Map.of_pairs([("text", placeholder)]) }
}

fn text_box(y: Offset, height: Extent, size: Points) -> Layout {
  sized(size, Frame { ..middle, y, height })
}

fn lines_of(line: Str, count: Size) -> List<Shape> {
  [shape_in("text", words(List.filled(count, line).join("\n")))]
}

test "text that overflowed is listed if it runs further past its frame, or off the slide" {
  shapes = lines_of(
    "Visits rose in every region this month, and most of the rise came from the holiday campaign.",
    8,
  )

  // It overflowed by 26.4 points, and now does by 82.8, or by as much at the foot of the slide.
  new_layout = each(text_box(250, 700, 24), text_box(780, 200, 14))
  expect concerns_of(text_box(200, 200, 14), shapes, new_layout) == [:text_overflows(0)]
}

test "text that fits exactly, or overflows by fewer points than it did, isn't listed" {
  (count, old_layout, new_layout) = each(
    (9, text_box(200, 700, 12), text_box(200, 240, 12)),
    (3, text_box(200, 80, 24), text_box(200, 60, 18)),
    (6, text_box(200, 400, 40), text_box(200, 110, 12)),
  )

  expect concerns_of(old_layout, lines_of("a", count), new_layout) == []
}

type Letters = Int where 1 <= it <= 200
type Paragraphs = List<Letters> where 1 <= it.size <= 8
type Tenths = Int where 60 <= it <= 400

fn points(tenths: Tenths) -> Points { Points.units(tenths) }

// Lays the paragraphs out a line at a time, and returns how far they run past the bottom of the
// frame and of the slide, in thousandths of a point.
fn overruns(letter_counts: [Letters], size: Points, frame: Frame) -> (Int, Int) {
  var end = 540 * frame.y
  for letters in letter_counts {
    var to_place = 50 * size.units * letters
    while to_place > 0 {
      to_place -= 960 * frame.width
      end += 120 * size.units
    }
  }

  (max(end - 540 * (frame.y + frame.height), 0), max(end - 540 * 1000, 0))
}

fn is_listed_for_fit(letter_counts: [Letters], was: (Points, Frame), now: (Points, Frame)) -> Bool {
  text = letter_counts.map(letters => "a".repeat(letters)).join("\n")
  concerns_of(sized(was.0, was.1), [shape_in("text", words(text))], sized(now.0, now.1))
    .has(:text_overflows(0))
}

test "text is listed just when it runs further past the bottom of its frame, or of the slide" (
  letter_counts: Paragraphs,
  sizes: (Tenths, Tenths),
  blocks: (Block, Block),
  keeps_size: Bool,
) {
  was = (points(sizes.0), blocks.0.frame())
  now = (points(if keeps_size { sizes.0 } else { sizes.1 }), blocks.1.frame())
  before = overruns(letter_counts, was.0, was.1)
  after = overruns(letter_counts, now.0, now.1)
  expect is_listed_for_fit(letter_counts, was, now) == (after.0 > before.0 or after.1 > before.1)
}

test "at any size, text fits a frame of exactly its height or its width, and no smaller one" {
  roomy = (points(60), Frame { x: 0, y: 0, width: 1000, height: 1000 })
  for tenths in 60..=400 {
    size = points(tenths)
    for lines in 1..=10 {
      if 120 * tenths * lines % 540 != 0 { continue }
      exact = Frame { ..roomy.1, height: 120 * tenths * lines / 540 }
      less = Frame { ..exact, height: exact.height - 1 }
      expect not is_listed_for_fit(List.filled(lines, 1), roomy, (size, exact))
      expect is_listed_for_fit(List.filled(lines, 1), roomy, (size, less))
    }

    // These frames are tall enough for one line, and not for two.
    for letters in 2..=48 {
      if 50 * tenths * letters % 960 != 0 { continue }
      exact = Frame { x: 0, y: 0, width: 50 * tenths * letters / 960, height: tenths / 3 }
      less = Frame { ..exact, width: exact.width - 1 }
      expect not is_listed_for_fit([letters], roomy, (size, exact))
      expect is_listed_for_fit([letters], roomy, (size, less))
    }
  }
}

test "a thousandth of the slide still counts at the largest size that a deck can hold" {
  size: Points = 922_337_203_685_477_580.7
  thin = Frame { x: 0, y: 0, width: 1, height: 500 }
  shorter = Frame { ..thin, height: 499 }
  expect is_listed_for_fit([200, 200], (size, thin), (size, shorter))
  expect is_listed_for_fit([200, 200], (size, thin), (size, Frame { ..thin, y: 1 }))
  expect not is_listed_for_fit([200, 200], (size, shorter), (size, thin))
  expect not is_listed_for_fit([200, 200], (size, thin), (size, thin))
}

// --- Empty placeholders ---

test "an empty placeholder is listed unless the slide had one before" {
  columns = layout_with([("text", :body, left), ("more", :body, right)])
  shapes = [shape_in("text", words("Up"))]
  expect concerns_of(layout_with([("text", :body, left)]), shapes, columns) == [:left_empty("more")]
  expect concerns_of(columns, shapes, columns) == []
}

test "a placeholder that holds a blank shape is empty" {
  shapes = [shape_in("text", words(" "))]
  columns = layout_with([("text", :body, left), ("more", :body, right)])
  expect concerns_of(only_body(), shapes, columns) == [:left_empty("text"), :left_empty("more")]
}

test "an empty column is listed when it takes the place of an unused source line" {
  sourced = layout_with([("text", :body, middle), ("source", :caption, bottom)])
  columns = layout_with([("text", :content, left), ("more", :content, right)])
  expect concerns_of(sourced, [shape_in("text", words("Up"))], columns) == [:left_empty("more")]
}

test "empty placeholders are all listed from when their total area grows by a fifth of the slide" {
  // These three have an area of 30,000, and the two new ones have 230,000 or 229,999.
  small = Frame { x: 0, y: 0, width: 100, height: 100 }
  old_layout = layout_with([("a", :body, small), ("b", :body, small), ("c", :body, small)])
  first = ("a", Role.body, Frame { ..small, width: 500, height: 459 })
  enough = layout_with([first, ("b", :body, Frame { ..small, width: 500, height: 1 })])
  less = layout_with([first, ("b", :body, Frame { ..small, width: 499, height: 1 })])
  expect concerns_of(old_layout, [], enough) == [:left_empty("a"), :left_empty("b")]
  expect concerns_of(old_layout, [], less) == []
}

test "an empty placeholder has the area that its layout gives it, and a footer has none" {
  line = layout_with([("text", :body, bottom)])
  from_master = Layout { placeholders: Map.of_pairs([("text", Placeholder { role: :body })]) }
  dragged = Shape { place: :placeholder(Binding { name: "text", frame: left }), content: words("") }
  expect concerns_of(line, [dragged], from_master) == [:left_empty("text")]

  large_footer = layout_with([("text", :body, bottom), ("foot", :footer, middle)])
  expect concerns_of(line, [], large_footer) == []
  expect concerns_of(large_footer, [], only_body()) == [:left_empty("text")]
}
