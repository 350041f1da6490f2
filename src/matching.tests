import ./fixtures {
  bottom, layout_with, left, match_one_slide, middle, one_column, right, sales_chart, shape_in,
  text_in, two_columns,
}

test "a placeholder whose role is loose plays no part, whether it's filled or empty" {
  before = layout_with([("text", :body, left), ("source", :caption, right)])
  layouts = [("Noted", before), ("Plain", layout_with([("text", :body, middle)]))]
  shapes = each(text_in(["text"]), text_in(["text", "source"]))
  expect match_one_slide(before, shapes, layouts).layout == "Noted"
  expect match_one_slide(before, shapes, layouts, `{"loose": ["caption"]}`).layout == "Plain"

  sent = `{"loose": ["caption"], "layouts": {"Old": {"to": "Noted"}}}`
  expect match_one_slide(before, shapes, layouts, sent).targets == Map.of_pairs([("text", "text")])
}

test "a new placeholder can be filled though its role is loose" {
  before = layout_with([("text", :body, middle), ("source", :caption, bottom)])
  note = ("Note", layout_with([("note", :caption, bottom)]))
  expect match_one_slide(
    before,
    text_in(["text", "source"]),
    [note],
    `{"loose": ["caption"]}`,
  ).targets == Map.of_pairs([("text", "note")])
}

test "a named placeholder goes where it's sent, and the rest are paired among themselves" {
  layouts = [("Two", two_columns())]
  rules = `{"layouts": {"Old": {"to": "Two", "placeholders": {"a": "b", "head": null}}}}`
  expect match_one_slide(two_columns(), text_in(["head", "a", "b"]), layouts, rules).targets
    == Map.of_pairs([("a", "b"), ("b", "a")])
}

test "a new placeholder that's named is kept from others, even if its own is empty or can't go" {
  before = layout_with([("any", :content, left), ("text", :body, middle)])
  shapes = text_in(["text"]) + each(text_in([]), [shape_in("any", sales_chart())])
  rules = `{"layouts": {"Old": {"to": "One", "placeholders": {"any": "main"}}}}`
  expect not match_one_slide(before, shapes, [("One", one_column())], rules).targets.has("text")
}
