# Notes

## Open questions
None.

## Rules that must always hold
1. Every piece of text and every chart is still on its slide, exactly once, even if no placeholder
   fits it, and whatever my rules say.
2. Formatting that I changed on purpose is kept, apart from a color or a font that my rules replace.
   Formatting that only repeated the old style gives way to the new style.
3. My rules change no formatting that they don't name. So `sizes` changes nothing but a size, and
   only on a shape of a named role that's loose in the new deck.
4. A layout is never removed while a slide uses it, and no two shapes share a placeholder.
5. Each slide goes where my rules send it. So does each shape that isn't blank, or else its slide is
   listed. My rules outrank the best layout, the pairing, and the keeping of a color or a font.
6. Any other slide gets the layout that fits it best. No other layout's pairing leaves fewer titles,
   subtitles, pieces of body text and charts without a placeholder. Room for captions or footers
   only decides between layouts that leave out equally many of those.
7. A slide is listed exactly when it has a concern that I didn't ask for. So I'm always told if
   something finds no placeholder or shapes change places, unless I asked for that, and if a label
   is left behind, text overflows further, or text that I hid by its background's color shows.
8. No file that I name as an input, including my rules, is ever overwritten, and the new deck is
   written whole or not at all.
9. A deck reads back as it was written, and a damaged one is refused.

## Other rules

### Layouts and placeholders
- Every slide moves, even if no new layout fits it.
- Among the layouts that tie under rule 6, the best leaves the fewest of all filled shapes without a
  placeholder. After that it has the least total cost: most for a change of role, less for each
  spare placeholder other than a footer, and some for how far the placeholders' edges move.
  Placeholders' names settle near ties, then the old layout's name, and then the theme's order.
- Within a layout all filled shapes count alike, so a caption can take the only placeholder that a
  subtitle or body text could have had.
- Shapes are matched by their old placeholders' frames, and not by where someone dragged them.
- Columns are read by their left edges, and rows by their top ones. A tie there gives no order.
  Reading order outranks placeholders' names, and plays no part in the choice of layout.
- An old placeholder that's empty counts in the choice of layout. Within a layout it only gets a
  placeholder that the filled ones leave over.
- A blank shape is never listed, and its placeholder counts as empty.
- Body text and charts move freely to and from `content`. A subtitle or a caption can trade roles
  with the other or with body text, which gets the slide listed.
- A shape that comes loose takes its old placeholder's role, even if that's `content`. It stays
  loose in later moves.

### Formatting
- A position is one override: if any edge differs from the inherited frame, all four are kept.
- A run's override is compared with its shape's look, including the shape's own overrides.
- Font names are compared exactly, and colors by value. A change is kept even if it equals the new
  style, or misses the old one by a hair.

### The list
- Two shapes' share is the area that their frames have in common, divided by the smaller frame's
  area. They newly overlap if they didn't overlap before, or if their share has grown by a tenth or
  more, exactly, as from 2% to 12%. Each share is worked out from the frames of its own time. A
  shape is listed with just the first shape behind it that it newly overlaps.
- A shape comes before another if its frame is wholly above and shares some of its width, or wholly
  to the left and shares some of its height. The frames may touch. Two shapes change places if one
  came before the other, and now comes after it. It's their old roles that count, and both have to
  be in a placeholder in both decks. The later shape on the slide is listed, with the first earlier
  one that it changed places with.
- A label that's left behind is listed with the first chart on the slide that left it, in front or
  behind. Any change to the chart's frame counts.
- A shape is hard to read if any run of its text has a WCAG contrast with the slide's background
  that's under 3, and lower than that run had. For this and for hidden text, blank runs don't count,
  and a chart's labels count as one run in its shape's color.
- Text starts at its frame's top, and its overflow is compared in points. Nothing is rounded in the
  lines or the heights, so an exact fit isn't listed.
- The estimate of text's height takes a slide to be 960 by 540 points. Any of Unicode's line breaks
  starts a line, and CR LF counts as one. A Chinese, Japanese or Korean character is as wide as two
  letters, and so is an emoji such as U+1F600. An emoji that's made of several characters is
  measured by its parts, so U+26A0 U+FE0F counts as one letter, and a thumb with a skin tone as
  four.
- A slide's empty placeholders are listed all together or not at all. Their area is the sum of those
  that the layout gives them, and footers aren't counted.
- A slide's lines about missing placeholders and changes of role come first, and those about empty
  placeholders last. Between them each shape has at most one line of each other kind, in this order:
  overlap, changed places, left behind, hard to read, hidden text, and fit or room.

### With `--rules`
- A new placeholder that a rule names is kept from every other shape, even if the old one is empty
  or holds something that can't go there. If it's left empty, it counts as any empty one does.
- A blank shape follows the rules too. If its new placeholder is for a chart, it becomes loose.
- `loose` is about old placeholders, and those that it leaves out play no part in the pairing or the
  choice of layout, even in rule 6. A new placeholder of such a role can still be filled, or be
  spare. A role may be in `loose` twice.
- A `content` may be sent wherever text or a chart could go from it. If it holds the other kind, the
  shape becomes loose and is listed, even if `content` is in `loose`.
- A replaced color or font stays an override, even if it equals the new style or its shape's.
- `sizes` reaches charts and blank shapes too, and a shape whose runs have deliberate sizes. The
  size is an override even if it equals the new master's, and a later move treats it as any other.
  A shape isn't listed for keeping its own size instead.
- A size in quotes, such as `"10"`, isn't a number and is refused, although `pack` takes one.
- The rules are checked in full, even for a layout that no slide uses. A refusal names one fault.

### Files
- `--drop-unused-layouts` keeps every layout if the deck has no slides.
- `--out` follows links, and replaces any file that isn't an input. `move` refuses the file or pipe
  that its list is printed to, such as /dev/stdout.
- A rules file that's also the `--out` gives exit code 2, whatever it holds.
