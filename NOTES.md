# Notes

## Open questions
- **May a slide stay on its old layout?** The spec says that a layout is removed only when no slide
  uses it, but not whether a slide that fits no new layout should stay behind. Every slide moves,
  since an old layout would put one client's style in another's deck. So all the old layouts go.
- **Should the new theme's unused layouts be removed?** They stay, so that a person can pick
  another for a slide, unless `--drop-unused-layouts` is given.
- **Is a change still deliberate if it equals the new style?** It's kept, as the spec says. But the
  format doesn't record intent, so moving that new deck again removes it as a repeat. Move each
  client's deck from the original.

## Rules that must always hold
1. Every piece of text and every chart is still on its slide, exactly once, even if no placeholder
   fits it.
2. Formatting that I changed on purpose is kept.
3. Formatting that only repeated the old style gives way to the new style.
4. A layout is never removed while a slide uses it, and no two shapes share a placeholder.
5. Each slide gets the layout that fits it best, and I'm told of each slide where something found
   no placeholder.
6. My input files are never overwritten, and the new deck is written whole or not at all.
7. A deck reads back as it was written, and a damaged one is refused.
