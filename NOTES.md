# Notes

## Open questions
None.

## Rules that must always hold
1. Every piece of text and every chart is still on its slide, exactly once, even if no placeholder
   fits it.
2. Formatting that I changed on purpose is kept, apart from a color or a font that my rules replace.
3. Formatting that only repeated the old style gives way to the new style.
4. A layout is never removed while a slide uses it, and no two shapes share a placeholder.
5. Each slide gets the layout that fits it best, unless my rules name its old one. I'm told of each
   slide where something found no placeholder, unless I asked for it to be loose.
6. No file that I name as an input, including my rules, is ever overwritten, and the new deck is
   written whole or not at all.
7. A deck reads back as it was written, and a damaged one is refused.
8. Text that I hid by its background's color never comes to show without its slide being listed.
9. When a layout is chosen for me, no other layout's pairing leaves fewer titles, subtitles, pieces
   of body text and charts without a placeholder. Room for captions or footers only decides between
   layouts that leave out equally many of those.
10. A slide is listed exactly when it has a concern that I didn't ask for.
11. Each slide goes where my rules send it. So does each shape that isn't blank, or else its slide
    is listed. My rules outrank the best layout, the pairing, and the keeping of a color or a font.
12. My rules never lose text or a chart, or change formatting that they don't name.
13. My `sizes` never touch a shape that's in a placeholder in the new deck, or one of a role that I
    didn't name.
14. My `sizes` change nothing about a shape but its size.
15. A slide where shapes change places unasked, a label is left behind, or text overflows further is
    always listed.

## Other rules
- Every slide moves, even if no new layout fits it, so all the old layouts go.
- The best layout leaves the fewest filled shapes without a placeholder, not counting those whose
  old placeholder was a caption or a footer. Among those layouts, it leaves the fewest of all filled
  shapes without one. After that it has the least total cost: most for a change of role, less for
  each spare placeholder other than a footer, and some for how far the placeholders' edges move.
  Placeholders' names settle near ties, then the old layout's name, and then the theme's order.
- So a footer can decide between a layout with room for just the chart and one with room for just
  the text. And within a layout, a caption can take the only placeholder that a subtitle or body
  text could have had. The slide is listed in both cases.
- Shapes are matched by their old placeholders' frames, and not by where someone dragged them.
- If two filled placeholders of one role, with the same top and bottom edges, go to two of one role
  with the same left and right edges, the one further left gets the higher. From rows to columns,
  the higher gets the one further left. This outranks placeholders' names, but not a pair that my
  rules name, and plays no part in the choice of layout.
- "Further left" goes by the left edge, and "higher" by the top one. A tie there gives no order.
- An old placeholder that's empty or blank counts in the choice of layout. Within a layout it never
  displaces a filled one, and only gets a placeholder that those leave over.
- A title only goes in a title, and a footer in a footer. Body text and charts move freely to and
  from `content`. A subtitle or a caption can trade roles with the other or with body text, which
  gets the slide listed.
- A shape with no placeholder becomes loose, with its old placeholder's role, and inherits the new
  master's look for that role. A loose shape stays loose in later moves.
- A blank shape is kept, and never listed. Its placeholder counts as empty.
- A slide's empty placeholders are all listed if there are more than before, or if the sum of the
  areas that the layouts give them has grown by a fifth of the slide or more. Footers aren't
  counted.
- A position is one override: if any edge differs from the inherited frame, all four are kept.
- A run's override is compared with its shape's look, including the shape's own overrides.
- Font names are compared exactly, and colors by value. A change is kept even if it equals the new
  style, or misses the old one by a hair.
- A shape is hard to read if any run of its text has a WCAG contrast with the slide's background
  that's under 3, and lower than that run had. A chart's labels have its shape's color.
- A run that isn't blank is hidden if its color is exactly its slide's background color, and a
  chart's labels count as one run. A shape is listed, once, if any run was hidden and no longer is.
  That line comes after its "hard to read" line, and before its line about fit or room.
- Text "may have more text than fits" exactly when it runs more points past the bottom of its frame
  than it did, or more points past the bottom of the slide than it did. It starts at its frame's
  top. Nothing is lost to rounding, in the lines or the heights, so an exact fit isn't listed.
- The estimate of text's height takes a slide to be 960 by 540 points, and a Chinese, Japanese or
  Korean character or an emoji to be as wide as two letters. Any of Unicode's line breaks starts a
  line, and CR LF counts as one.
- A chart is listed if it has less than half its old area.
- Two shapes' share is the area that their frames have in common, divided by the smaller frame's
  area. They newly overlap if they didn't overlap before, or if their share has grown by a tenth or
  more, exactly, as from 2% to 12%. Each share is worked out from the frames of its own time.
- A shape is listed with just the first shape behind it that it newly overlaps, for either reason.
- A shape comes before another if its frame is wholly above and shares some of its width, or wholly
  to the left and shares some of its height. The frames may touch. Two shapes change places if one
  came before the other, and now comes after it. Only shapes that aren't blank and are in a
  placeholder in both decks count, and not those that were titles, captions or footers.
- The later shape on the slide is listed, with the first earlier one that it changed places with,
  just after any line about overlap.
- Text is left behind if it isn't blank, its frame is unchanged, and at least half of its area lay
  on a chart whose frame has changed at all. It stays where it is, and is listed with the first such
  chart on the slide, in front or behind, just after any line about changing places.
- `--drop-unused-layouts` keeps every layout if the deck has no slides.
- `--out` follows links, and replaces any file that isn't an input. `move` refuses the file or pipe
  that its list is printed to, such as /dev/stdout.
- A move is refused if an old layout and a new one both have over about 38,000 placeholders
  that are left to the pairing.

### With `--rules`
- A new placeholder that a rule names is kept from every other shape, even if the old one is empty
  or holds something that can't go there. If it's left empty, it counts as any empty one does.
- A blank shape follows the rules too. If its new placeholder is for a chart, it becomes loose.
- `loose` is about old placeholders, and those that it leaves out play no part in the pairing or the
  choice of layout, even in rule 9. A new placeholder of such a role can still be filled, or be
  spare. A role may be in `loose` twice.
- A `content` may be sent wherever text or a chart could go from it. If it holds the other kind, the
  shape becomes loose and is listed, even if `content` is in `loose`.
- A replaced color or font stays an override, even if it equals the new style or its shape's.
- `sizes` gives a size to each shape that's loose in the new deck and has a named role, even a chart
  or a blank one, unless it has a deliberate size of its own. One that only repeated the old style
  isn't deliberate. A run's deliberate size is kept too, and its shape still gets the size.
  Keeping a deliberate size doesn't by itself get the slide listed.
- That size is the shape's own override, even if it equals the new master's. So a later move of the
  new deck treats it as any other: it's kept if it differs from what the shape inherits there.
- `sizes` plays no part in the choice of layout or the pairing. Text or a chart that comes loose
  from a `content` placeholder has the role `content`, and not `body` or `chart`.
- A size in quotes, such as `"10"`, isn't a number and is refused, although `pack` takes one.
- Only three lines can be asked for: "has no placeholder", by `null` or a loose role, "went from",
  by a named pair, and "has changed places", by sending both shapes by name. An overlap, faint text
  or any other concern is listed even if a rule caused it.
- The rules are checked in full, even for a layout that no slide uses. A refusal names one fault.
- A rules file that's also the `--out` gives exit code 2, whatever it holds.
