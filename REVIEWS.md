# Reviews

## 2027-01-09, at 1b2cb5a

**Tried,** on the built program: about 80 odd rules files (the edges of a size, repeated keys, wrong
forms and encodings); odd numbers, colors and text through `pack` and `unpack`; files that were cut
short, doubled, piped in or reached by another name; eight moves to one file at once; and slides of
columns moved onto rows, mirrored columns and three columns. On 4,000 random slides, `sizes` changed
just what NOTES.md says, no text was lost, and each slide placed as many shapes as its new layout
allowed. 10,000 slides onto 40 layouts took 0.8 s with 8 placeholders each, and 3.6 s with 20. A
20 MB text, 300,000 runs and 20,000 loose shapes each took under a second. Nothing panicked.

### Bug 1. Headings end up over each other's text, and the slide isn't listed
A slide has two columns, each with a heading. The client's layout has two rows, each with a heading.

old.json:

    {"theme": {"master": {"background": "white", "frame": {"x": 0, "y": 0, "width": 1000, "height": 1000},
      "text": {"font": "Arial", "size": 18, "color": "black"}},
      "layouts": {"Compare": {"placeholders": {
        "left head":  {"role": "subtitle", "frame": {"x": 50,  "y": 200, "width": 430, "height": 70}},
        "left":       {"role": "body",     "frame": {"x": 50,  "y": 280, "width": 430, "height": 600}},
        "right head": {"role": "subtitle", "frame": {"x": 520, "y": 200, "width": 430, "height": 70}},
        "right":      {"role": "body",     "frame": {"x": 520, "y": 280, "width": 430, "height": 600}}}}}},
     "slides": [{"layout": "Compare", "shapes": [
      {"place": {"placeholder": {"name": "left head"}},  "content": {"text": [{"text": "Went well"}]}},
      {"place": {"placeholder": {"name": "left"}},       "content": {"text": [{"text": "Sales rose"}]}},
      {"place": {"placeholder": {"name": "right head"}}, "content": {"text": [{"text": "Went badly"}]}},
      {"place": {"placeholder": {"name": "right"}},      "content": {"text": [{"text": "Costs rose"}]}}]}]}

client.json:

    {"theme": {"master": {"background": "white", "frame": {"x": 0, "y": 0, "width": 1000, "height": 1000},
      "text": {"font": "Arial", "size": 18, "color": "black"}},
      "layouts": {"Rows": {"placeholders": {
        "top head":    {"role": "subtitle", "frame": {"x": 50, "y": 190, "width": 900, "height": 60}},
        "top":         {"role": "body",     "frame": {"x": 50, "y": 250, "width": 900, "height": 250}},
        "bottom head": {"role": "subtitle", "frame": {"x": 50, "y": 520, "width": 900, "height": 60}},
        "bottom":      {"role": "body",     "frame": {"x": 50, "y": 580, "width": 900, "height": 250}}}}}}}

Pack both, and run `deckmove move old.deck --theme client.deck --out new.deck`.

**Right:** "Went well" stays over "Sales rose", and "Went badly" over "Costs rose", as the new layout
allows. Failing that, the slide is listed. SPEC.md has the command list the slides that need a
person's attention, and the owner opens no others. No line of NOTES.md forbids what happened, but
the slide now tells the client the opposite of what was written.

**Seen:** exit code 0, `Moved 1 slide. 0 need attention.`, and from top to bottom:

| Placeholder | Text       |
|-------------|------------|
| top head    | Went well  |
| top         | Costs rose |
| bottom head | Went badly |
| bottom      | Sales rose |

It isn't rare. A like slide with a title was crossed on 132 of 180 two-row layouts that differed
only in their margins and heights, and none of those was listed. Two more forms, also unlisted:
- **Mirrored columns.** In old.json, give `left` the role `chart` and put a chart in it. Use the same
  theme for the client, but with `right` as the chart's placeholder. The chart and the text change
  sides and the headings don't, so each is under the other's heading.
- **No headings.** Take the `head` placeholders and their shapes out of both files. The left column
  goes to the bottom row and the right one to the top, so they're read in the wrong order.

Until it's fixed, a rule that names the pairs gives the right slide.

### Bug 2, minor. Some emoji aren't measured as NOTES.md says
Move a `body` shape of 18 points from a 900 by 700 frame to a 100 by 50 one, which has room for one
line of ten letters. NOTES.md takes an emoji to be as wide as two letters.

| Text                                  | Right      | Seen                            |
|---------------------------------------|------------|---------------------------------|
| ten of ⚠️ (U+26A0 U+FE0F)              | listed     | `0 need attention.`             |
| three of 👍🏽 (U+1F44D U+1F3FD)        | not listed | `may have more text than fits`  |

Ten of 😀 are listed, and three of a plain 👍 aren't, which is right.

### For the owner to decide
NOTES.md describes each of these, and the program does as it says.
- **`sizes` passes over a shape with a size of its own, and doesn't say so.** With
  `{"loose": ["footer"], "sizes": {"footer": 9, "caption": 9}}`, a footer set to 14 stayed at 14, a
  loose caption set to 11 stayed at 11, and no slide was listed. A footer whose only run was set to
  14 still shows at 14 too. The ticket gives the size to "each shape that's loose". This is NOTES.md's
  open question.
- **`sizes` for `chart` misses a chart that came loose from a `content` placeholder.** With
  `{"loose": ["content"], "sizes": {"chart": 9}}` it got no size, and wasn't listed. It needs
  `"content"`, which also sizes any text that came loose from one.

These gaps are still there too, but earlier tickets settled them:
- "margin 40%" in `#fefefe` on white became readable on a dark background, unlisted.
- "Kundenbindung Neukundenzahl Umsatzanteile" at 18 points needs three lines in a 210 by 90 frame
  that holds two, and wasn't listed.
- A caption took a layout's only `body`, and left the subtitle loose. That slide was listed.
