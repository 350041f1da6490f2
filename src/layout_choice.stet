// Ranks a theme's layouts by how well a slide pairs with each.

import ./matching { Matching }
import ./pairing { Pairing, Targets, pair, suits }
import ./slots { Source }
import ./theme { Theme }

data Candidate { layout: Str, pairing: Pairing, unplaced_essentials: Int }

// A slide can better spare a caption or a footer than anything else that it holds.
fn is_essential(source: Source) -> Bool {
  source.is_filled and source.slot.role is not :caption | :footer
}

// How many titles, subtitles, pieces of body text and charts get no placeholder.
spec fn essentials_left_out(sources: [Source], targets: Targets) -> Int {
  sources.count(
    source => source.is_filled
      and source.slot.role is :title | :subtitle | :body | :chart | :content
      and not targets.has(source.slot.name)
  )
}

// A tie goes to the layout that has the old one's name, and then to the first in the theme.
pub fn best_matching(sources: [Source], old_layout: Str, theme: Theme) -> Matching {
  claim if succeeds {
    theme.layouts.get(result.layout) is some(layout) and suits(result.targets, sources, layout)
  }

  // Whatever room the layouts have for captions and footers, no other would place more of the rest.
  claim if succeeds {
    every _, layout in theme.layouts {
      essentials_left_out(sources, result.targets)
        <= essentials_left_out(sources, pair(sources, layout, theme.master).targets)
    }
  }

  var candidates = List<Candidate>()
  for name, layout in theme.layouts {
    pairing = pair(sources, layout, theme.master)
    unplaced_essentials =
      sources.count(source => is_essential(source) and not pairing.targets.has(source.slot.name))
    candidates.push(Candidate { layout: name, pairing, unplaced_essentials })
  }

  best = candidates.min_by(
    each => (
      each.unplaced_essentials,
      each.pairing.unplaced,
      each.pairing.cost,
      each.layout != old_layout,
    )
  ) else panic("a theme has a layout")
  Matching { layout: best.layout, targets: best.pairing.targets }
}
