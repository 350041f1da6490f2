# Cases

src/main.tests moves each of these decks onto its theme, through the real commands. A file whose
name ends in `-moved` is the deck that a move has to write. All the files are JSON.

| Deck | Theme | Rules | New deck | What the pair shows |
|-|-|-|-|-|
| charts | north | | | A chart keeps a placeholder, though other layouts have more room for footers or captions. |
| review | south | | | Hidden text, a grown overlap and an empty column are listed, and their near misses aren't. |
| monthly | night | night-rules | night-moved | Rules for layouts, placeholders, loose roles, colors and fonts settle every slide. Under other rules, whatever they didn't ask for is listed. |
| footers | cove | in the test | cove-moved | `sizes` makes loose footers and captions fit on a master that has no style for them. |
| columns | rows | rows-layouts | | Headings keep their text from columns to rows. A swap, overflow and labels that are left behind are listed. |
| columns | rows | rows-pairs | | Named pairs outrank reading order, and their swap is listed if only one of the two is named. |
| badges | tags | tags-rules | tags-moved | A tie between layouts goes to the old name, a blank shape gives way to a caption, `sizes` keeps deliberate sizes, and wide characters and emoji are measured. The move has `--drop-unused-layouts`. |
