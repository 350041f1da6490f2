# Reviews

## 2027-01-09, at 1b2cb5a

**Tried,** on the built program: about 80 odd rules files (the edges of a size, repeated keys, wrong
forms and encodings); odd numbers, colors and text through `pack` and `unpack`; files that were cut
short, doubled, piped in or reached by another name; eight moves to one file at once; and slides of
columns moved onto rows, mirrored columns and three columns. On 4,000 random slides, `sizes` changed
just what NOTES.md says, no text was lost, and each slide placed as many shapes as its new layout
allowed. 10,000 slides onto 40 layouts took 0.8 s with 8 placeholders each, and 3.6 s with 20. A
20 MB text, 300,000 runs and 20,000 loose shapes each took under a second. Nothing panicked.

### Bug 1. Headings end up over each other's text, and the slide isn't listed
A slide has two columns, each with a heading. The client's layout has two rows, each with a heading.

old.json:

    {"theme": {"master": {"background": "white", "frame": {"x": 0, "y": 0, "width": 1000, "height": 1000},
      "text": {"font": "Arial", "size": 18, "color": "black"}},
      "layouts": {"Compare": {"placeholders": {
        "left head":  {"role": "subtitle", "frame": {"x": 50,  "y": 200, "width": 430, "height": 70}},
        "left":       {"role": "body",     "frame": {"x": 50,  "y": 280, "width": 430, "height": 600}},
        "right head": {"role": "subtitle", "frame": {"x": 520, "y": 200, "width": 430, "height": 70}},
        "right":      {"role": "body",     "frame": {"x": 520, "y": 280, "width": 430, "height": 600}}}}}},
     "slides": [{"layout": "Compare", "shapes": [
      {"place": {"placeholder": {"name": "left head"}},  "content": {"text": [{"text": "Went well"}]}},
      {"place": {"placeholder": {"name": "left"}},       "content": {"text": [{"text": "Sales rose"}]}},
      {"place": {"placeholder": {"name": "right head"}}, "content": {"text": [{"text": "Went badly"}]}},
      {"place": {"placeholder": {"name": "right"}},      "content": {"text": [{"text": "Costs rose"}]}}]}]}

client.json:

    {"theme": {"master": {"background": "white", "frame": {"x": 0, "y": 0, "width": 1000, "height": 1000},
      "text": {"font": "Arial", "size": 18, "color": "black"}},
      "layouts": {"Rows": {"placeholders": {
        "top head":    {"role": "subtitle", "frame": {"x": 50, "y": 190, "width": 900, "height": 60}},
        "top":         {"role": "body",     "frame": {"x": 50, "y": 250, "width": 900, "height": 250}},
        "bottom head": {"role": "subtitle", "frame": {"x": 50, "y": 520, "width": 900, "height": 60}},
        "bottom":      {"role": "body",     "frame": {"x": 50, "y": 580, "width": 900, "height": 250}}}}}}}

Pack both, and run `deckmove move old.deck --theme client.deck --out new.deck`.

**Right:** "Went well" stays over "Sales rose", and "Went badly" over "Costs rose", as the new layout
allows. Failing that, the slide is listed. SPEC.md has the command list the slides that need a
person's attention, and the owner opens no others. No line of NOTES.md forbids what happened, but
the slide now tells the client the opposite of what was written.

**Seen:** exit code 0, `Moved 1 slide. 0 need attention.`, and from top to bottom:

| Placeholder | Text       |
|-------------|------------|
| top head    | Went well  |
| top         | Costs rose |
| bottom head | Went badly |
| bottom      | Sales rose |

It isn't rare. A like slide with a title was crossed on 132 of 180 two-row layouts that differed
only in their margins and heights, and none of those was listed. Two more forms, also unlisted:
- **Mirrored columns.** In old.json, give `left` the role `chart` and put a chart in it. Use the same
  theme for the client, but with `right` as the chart's placeholder. The chart and the text change
  sides and the headings don't, so each is under the other's heading.
- **No headings.** Take the `head` placeholders and their shapes out of both files. The left column
  goes to the bottom row and the right one to the top, so they're read in the wrong order.

Until it's fixed, a rule that names the pairs gives the right slide.

### Bug 2, minor. Some emoji aren't measured as NOTES.md says
Move a `body` shape of 18 points from a 900 by 700 frame to a 100 by 50 one, which has room for one
line of ten letters. NOTES.md takes an emoji to be as wide as two letters.

| Text                                  | Right      | Seen                            |
|---------------------------------------|------------|---------------------------------|
| ten of ⚠️ (U+26A0 U+FE0F)              | listed     | `0 need attention.`             |
| three of 👍🏽 (U+1F44D U+1F3FD)        | not listed | `may have more text than fits`  |

Ten of 😀 are listed, and three of a plain 👍 aren't, which is right.

### For the owner to decide
NOTES.md describes each of these, and the program does as it says.
- **`sizes` passes over a shape with a size of its own, and doesn't say so.** With
  `{"loose": ["footer"], "sizes": {"footer": 9, "caption": 9}}`, a footer set to 14 stayed at 14, a
  loose caption set to 11 stayed at 11, and no slide was listed. A footer whose only run was set to
  14 still shows at 14 too. The ticket gives the size to "each shape that's loose". This is NOTES.md's
  open question.
- **`sizes` for `chart` misses a chart that came loose from a `content` placeholder.** With
  `{"loose": ["content"], "sizes": {"chart": 9}}` it got no size, and wasn't listed. It needs
  `"content"`, which also sizes any text that came loose from one.

These gaps are still there too, but earlier tickets settled them:
- "margin 40%" in `#fefefe` on white became readable on a dark background, unlisted.
- "Kundenbindung Neukundenzahl Umsatzanteile" at 18 points needs three lines in a 210 by 90 frame
  that holds two, and wasn't listed.
- A caption took a layout's only `body`, and left the subtitle loose. That slide was listed.

## 2027-01-09, at 7b0188f

The code is the same as in the review above, so its bugs still stand. This one looked elsewhere.

**Tried,** on the built program:
- **The list and the formatting,** against a model with exact arithmetic, on 15,000 random slides,
  half of them with rules of every kind. It agreed on each style and each line, in order, but for
  the two bugs below. Moved onto their own theme, those slides kept their layouts and placeholders,
  and none was listed.
- **Input:** extreme chart values, CSS's other ways to write a color, repeated and misspelled keys,
  invisible text, and control characters in names. Of 4,000 damaged decks with a right checksum,
  each was refused, or else moved and came back the same through `unpack` and `pack`.
- **Output:** about 35 odd command lines, with dangling and looping links, a closed or full standard
  output, a limit on file size, and long or non-UTF-8 names. Forty moves of a 40 MB deck, signaled
  at different times, each left the old file or the whole new one, and nothing beside it.
- **Size:** 100,000 slides took 1 s, 2,000 slides onto 2,000 layouts 2.5 s, and 50 tables of 360
  placeholders onto 40 like layouts 6 s. A chart of two million values came through exactly.

Nothing panicked, and no text or chart was lost.

### Bug 1. Text runs off the slide, unlisted, if it overflowed its old box a little
old.json has eight lines in a box that's too short for them, with empty slide beneath it. Replace
`TEXT` with eight copies of this sentence, joined by `\n`: "Visits rose in every region this month,
and most of the rise came from the holiday campaign."

    {"theme": {"master": {"background": "white", "frame": {"x": 50, "y": 200, "width": 900, "height": 200},
      "text": {"font": "Arial", "size": 14, "color": "black"}},
      "layouts": {"Text": {"placeholders": {"body": {"role": "body"}}}}},
     "slides": [{"layout": "Text", "shapes": [
      {"place": {"placeholder": {"name": "body"}}, "content": {"text": [{"text": "TEXT"}]}}]}]}

client.json:

    {"theme": {"master": {"background": "white", "frame": {"x": 50, "y": 250, "width": 900, "height": 700},
      "text": {"font": "Arial", "size": 24, "color": "black"}},
      "layouts": {"Text": {"placeholders": {"body": {"role": "body"}}}}}}

Pack both, and run `deckmove move old.deck --theme client.deck --out new.deck`. By the program's own
estimate, in points, on a slide that's 540 high:

|        | Lines | Text's height | Box's height | Overflow    | Text ends at |
|--------|-------|---------------|--------------|-------------|--------------|
| Before | 8     | 134.4         | 108          | 26.4, 24.4% | 242.4        |
| After  | 16    | 460.8         | 378          | 82.8, 21.9% | 595.8        |

**Right:** the slide is listed with `may have more text than fits`. NOTES.md lists text "if it's
estimated to overflow, and by more than it did". The overflow has tripled, and has only shrunk as a
share of its box, which NOTES.md doesn't mention. All the text could be read before, and now nearly
all of the last sentence is below the slide's edge. This isn't the gap about long words, since the
estimate does see the overflow.

**Seen:** exit code 0, and `Moved 1 slide. 0 need attention.` With an old `height` of 205, the same
new slide is listed.

### Bug 2, minor. Text is listed though it fits exactly, or overflows by less than it did
Use the files above, with these sizes and heights, and one letter on each line of `TEXT`. None of
the three should be listed, by the same line of NOTES.md. Each got `may have more text than fits`.

| Lines | Old size, height | New size, height | Overflow before | Overflow after       |
|-------|------------------|------------------|-----------------|----------------------|
| 9     | 12, 700          | 12, 240          | none            | none: 129.6 in 129.6 |
| 3     | 24, 80           | 18, 60           | 43.2, 100%      | 32.4, 100%           |
| 6     | 40, 400          | 12, 110          | 72, 33%         | 27, 45%              |

The first two are wrong whether overflow is in points or a share, and the third only in points. Of
109 texts that fit their boxes exactly, 27 were listed.

### For the owner to decide
- **A second `--rules` silently replaces the first.** Put `{"colors": {"#c00000": "#00aa00"}}` in
  common.json, and a font in client.json. Moving samples/report.json's deck with
  `--rules common.json --rules client.json` exits with 0, and leaves `#c00000` in the deck. The first
  file isn't guarded either: with `--out common.json` it's overwritten, as is the first of two
  `--theme` files. Many commands take an option's last value, but rule 6 is about "my input files".
- **A label on a chart is left behind, unlisted.** A loose "Record month" at 300, 220 (170 by 60) sat
  on a chart at 50, 200 (430 by 700). The chart moved to 50, 300 (900 by 400), and the label stayed,
  over nothing. NOTES.md lists overlaps that begin or grow, and none that end.
- **A nudge pins a shape, unlisted.** A heading that I'd dragged down by one thousandth stayed on the
  left, while its text went to the new layout's column on the right. NOTES.md keeps all four edges
  if any differs, even by a hair.
