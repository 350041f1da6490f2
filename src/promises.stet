// What the program promises of a deck and the rules, for the other modules' claims. The sections
// follow README.md's "What's proved", and each has its promise first. The words that they share are
// in terms.stet. This is written from the spec and NOTES.md, and calls none of the program's code,
// so that one slip can't change both.

import ./deck { Content, Deck, Shape, Slide }
import ./rules { LayoutRule, Rules }
import ./slide_move { SlideMove }
import ./style { Color, Look, Points, Style }
import ./terms {
  holds, is_blank, is_set_loose, master_frame, master_look, overridden, place_of, role_and_frame_of,
  role_of, target_of,
}
import ./theme { Frame, Layout, Master, Role, Theme }

// --- Text and charts survive ---

pub spec fn keeps_content(before: Deck, after: Deck) -> Bool {
  after.slides.size == before.slides.size and every at in 0..before.slides.size {
    slide_keeps_content(before.slides[at], after.slides[at])
  }
}

// The same shapes in the same order, so nothing is lost, repeated or added.
pub spec fn slide_keeps_content(was: Slide, now: Slide) -> Bool {
  now.notes == was.notes and now.shapes.size == was.shapes.size and every at in 0..was.shapes.size {
    same_content(was.shapes[at].content, now.shapes[at].content)
  }
}

pub spec fn same_content(was: Content, now: Content) -> Bool {
  match was {
    :chart(_) => identical(now, was)
    :text(old_runs) => now is :text(runs)
      and runs.size == old_runs.size
      and every at in 0..runs.size { runs[at].text == old_runs[at].text }
  }
}

// --- Deliberate formatting is kept, and repeats are removed ---

pub spec fn keeps_only_changes(before: Deck, after: Deck, rules: Rules) -> Bool {
  after.slides.size == before.slides.size and every at in 0..before.slides.size {
    slide_keeps_only_changes(before.slides[at], before.theme, after.slides[at], rules)
  }
}

pub spec fn slide_keeps_only_changes(was: Slide, theme: Theme, now: Slide, rules: Rules) -> Bool {
  layout = theme.layouts.get(was.layout) else return false
  color_moved(was.background, layout.background else theme.master.background, now.background, rules)
    and now.shapes.size == was.shapes.size
    and every at in 0..was.shapes.size {
      shape_moved(was.shapes[at], layout, theme.master, now.shapes[at], rules)
    }
}

pub spec fn shape_moved(
  was: Shape,
  layout: Layout,
  master: Master,
  now: Shape,
  rules: Rules,
) -> Bool {
  match was.place {
    :loose(loose) =>
      now.place == was.place and looks_moved(was, master_look(master, loose.role), now, rules)
    :placeholder(binding) => {
      placeholder = layout.placeholders.get(binding.name) else return false
      look = overridden(master_look(master, placeholder.role), placeholder.style)
      frame = placeholder.frame else master_frame(master, placeholder.role)
      looks_moved(was, look, now, rules) and match now.place {
        :placeholder(new_binding) => only_change_kept(binding.frame, frame, new_binding.frame)
        :loose(loose) =>
          loose.frame == (binding.frame else frame) and loose.role == placeholder.role
      }
    }
  }
}

spec fn looks_moved(was: Shape, inherited: Look, now: Shape, rules: Rules) -> Bool {
  style_moved(was.style, inherited, now.style, rules, size_given(now, rules))
    and runs_moved(was.content, overridden(inherited, was.style), now.content, rules)
}

pub spec fn runs_moved(was: Content, shape_look: Look, now: Content, rules: Rules) -> Bool {
  :text(old_runs) = was else return true
  now is :text(runs) and runs.size == old_runs.size and every at in 0..runs.size {
    style_moved(old_runs[at].style, shape_look, runs[at].style, rules, size: none)
  }
}

spec fn style_moved(was: Style, inherited: Look, now: Style, rules: Rules, size: Points?) -> Bool {
  font_moved(was.font, inherited.font, now.font, rules)
    and size_moved(was.size, inherited.size, now.size, size)
    and color_moved(was.color, inherited.color, now.color, rules)
    and only_change_kept(was.bold, inherited.bold, now.bold)
    and only_change_kept(was.italic, inherited.italic, now.italic)
}

// An override that differs from the inherited value is kept. Otherwise there's none afterward, so
// the new style shows.
spec fn only_change_kept<T: Exact + Equal>(was: T?, inherited: T, now: T?) -> Bool {
  if was is some(value) and value != inherited { now == was } else { now is none }
}

// A font or a color is treated in the same way, unless it's a change that the rules name.
spec fn font_moved(was: Text?, inherited: Text, now: Text?, rules: Rules) -> Bool {
  if was is some(font) and font != inherited and rules.fonts.has(font) {
    now == rules.fonts.get(font)
  } else {
    only_change_kept(was, inherited, now)
  }
}

spec fn color_moved(was: Color?, inherited: Color, now: Color?, rules: Rules) -> Bool {
  if was is some(color) and color != inherited and rules.colors.has(color) {
    now == rules.colors.get(color)
  } else {
    only_change_kept(was, inherited, now)
  }
}

// --- Loose shapes get their sizes ---

// A size that the rules give is written as an override, but never over a deliberate one.
spec fn size_moved(was: Points?, inherited: Points, now: Points?, given: Points?) -> Bool {
  if given is not none and (was is none or was == inherited) {
    now == given
  } else {
    only_change_kept(was, inherited, now)
  }
}

// The size that the rules give a shape of the new deck. It has to be loose, and of a named role.
spec fn size_given(now: Shape, rules: Rules) -> Points? {
  if now.place is :loose(loose) { rules.sizes.get(loose.role) } else { none }
}

// `plain` is the shape as it's moved without the rules' sizes. They leave it just so, unless it's
// loose, of a named role and has no size. Even then they change nothing but its size.
pub spec fn is_only_resized(plain: Shape, now: Shape, rules: Rules) -> Bool {
  if plain.place is :loose(loose) and rules.sizes.has(loose.role) and plain.style.size is none {
    identical(now, Shape { ..plain, style: Style { ..plain.style, size: now.style.size } })
  } else {
    identical(now, plain)
  }
}

// --- The deck has the new theme ---

// The deck has this theme's master and layouts, and nothing of another's. With `only_used`, a deck
// that has slides has just the layouts that they use.
pub spec fn has_theme(deck: Deck, theme: Theme, only_used: Bool) -> Bool {
  if not only_used or deck.slides.is_empty() { return identical(deck.theme, theme) }
  deck.theme.master == theme.master and every name: Text {
    if any slide in deck.slides { slide.layout == name } {
      identical(deck.theme.layouts.get(name), theme.layouts.get(name))
    } else {
      not deck.theme.layouts.has(name)
    }
  }
}

// --- Titles and footers keep to themselves ---

pub spec fn keeps_roles(before: Deck, after: Deck) -> Bool {
  after.slides.size == before.slides.size and every at in 0..before.slides.size {
    slide_keeps_roles(before.slides[at], before.theme, after.slides[at], after.theme)
  }
}

pub spec fn slide_keeps_roles(was: Slide, from: Theme, now: Slide, to: Theme) -> Bool {
  old_layout = from.layouts.get(was.layout) else return false
  new_layout = to.layouts.get(now.layout) else return false
  now.shapes.size == was.shapes.size and every at in 0..was.shapes.size {
    shape_keeps_role(was.shapes[at], old_layout, now.shapes[at], new_layout)
  }
}

pub spec fn shape_keeps_role(
  was: Shape,
  old_layout: Layout,
  now: Shape,
  new_layout: Layout,
) -> Bool {
  to = role_of(now, new_layout) else return true
  role_of(was, old_layout) is some(from) and may_become(from, to)
}

// Only a title goes in a title and only a footer in a footer, and neither goes anywhere else.
pub spec fn may_become(from: Role, to: Role) -> Bool {
  (from == :title) == (to == :title) and (from == :footer) == (to == :footer)
}

// --- Columns and rows keep their reading order ---

pub spec fn is_uncrossed(before: Deck, after: Deck, rules: Rules) -> Bool {
  after.slides.size == before.slides.size and every at in 0..before.slides.size {
    slide_is_uncrossed(before.slides[at], before.theme, after.slides[at], after.theme, rules)
  }
}

pub spec fn slide_is_uncrossed(
  was: Slide,
  from: Theme,
  now: Slide,
  to: Theme,
  rules: Rules,
) -> Bool {
  old_layout = from.layouts.get(was.layout) else return false
  new_layout = to.layouts.get(now.layout) else return false
  now.shapes.size == was.shapes.size and every a in 0..was.shapes.size, b in 0..was.shapes.size {
    if is_left_to_pairing(was.shapes[a], was, rules)
        and is_left_to_pairing(was.shapes[b], was, rules) {
      not are_crossed(
        role_and_frame_of(place_of(was.shapes[a]), old_layout, from.master),
        role_and_frame_of(place_of(was.shapes[b]), old_layout, from.master),
        role_and_frame_of(place_of(now.shapes[a]), new_layout, to.master),
        role_and_frame_of(place_of(now.shapes[b]), new_layout, to.master),
      )
    }
  }
}

// The shape isn't blank, and the rules don't send it to a placeholder.
pub spec fn is_left_to_pairing(shape: Shape, slide: Slide, rules: Rules) -> Bool {
  not is_blank(shape.content) and target_of(shape, slide, rules) is none
}

// Two columns of one role went to two rows of one role, and the left one got the lower. Or two rows
// went to two columns, and the higher one got the one further right.
pub spec fn are_crossed(
  first: (Role, Frame)?,
  second: (Role, Frame)?,
  new_first: (Role, Frame)?,
  new_second: (Role, Frame)?,
) -> Bool {
  (some((role_a, a)), some((role_b, b))) = (first, second) else return false
  (some((role_c, c)), some((role_d, d))) = (new_first, new_second) else return false
  columns_to_rows = a.y == b.y and a.height == b.height and c.x == d.x and c.width == d.width
  rows_to_columns = a.x == b.x and a.width == b.width and c.y == d.y and c.height == d.height
  role_a == role_b
    and role_c == role_d
    and ((columns_to_rows and a.x < b.x and c.y > d.y)
      or (rows_to_columns and a.y < b.y and c.x > d.x))
}

// --- The rules are followed ---

pub spec fn follows_rules(before: Deck, after: Deck, rules: Rules) -> Bool {
  after.slides.size == before.slides.size and every at in 0..before.slides.size {
    slide_follows_rules(before.slides[at], before.theme, after.slides[at], after.theme, rules)
  }
}

pub spec fn slide_follows_rules(
  was: Slide,
  from: Theme,
  now: Slide,
  to: Theme,
  rules: Rules,
) -> Bool {
  (if rules.layouts.get(was.layout) is some(rule) { now.layout == rule.to })
    and now.shapes.size == was.shapes.size
    and every at in 0..was.shapes.size {
      place_follows_rules(was.shapes[at], was, from, place_of(now.shapes[at]), to, rules)
    }
}

// A shape's new `place` is the placeholder that it's sent to if that can hold it, and otherwise
// none. One that isn't sent anywhere is loose if it's meant to be, and never gets a named
// placeholder.
pub spec fn place_follows_rules(
  was: Shape,
  slide: Slide,
  from: Theme,
  place: Text?,
  to: Theme,
  rules: Rules,
) -> Bool {
  if is_set_loose(was, slide, from, rules) { return place is none }
  rule = rules.layouts.get(slide.layout) else return true
  if target_of(was, slide, rules) is some(target) {
    opening = to.layouts.get(rule.to)?.placeholders.get(target) else return false
    if holds(opening.role, was.content) { place == target } else { place is none }
  } else {
    place is none or every _, sent_to in rule.placeholders { sent_to != place }
  }
}

// --- A deck passes its check ---

// Each slide's layout exists, and each shape that isn't loose has a suitable placeholder to itself.
pub spec fn is_sound(deck: Deck) -> Bool {
  every slide in deck.slides { slide_is_sound(slide, deck.theme) }
}

pub spec fn slide_is_sound(slide: Slide, theme: Theme) -> Bool {
  layout = theme.layouts.get(slide.layout) else return false
  every at in 0..slide.shapes.size {
    has_suitable_place(slide.shapes[at], layout) and every earlier in 0..at {
      not share_placeholder(slide.shapes[earlier], slide.shapes[at])
    }
  }
}

pub spec fn has_suitable_place(shape: Shape, layout: Layout) -> Bool {
  :placeholder(binding) = shape.place else return true
  placeholder = layout.placeholders.get(binding.name) else return false
  holds(placeholder.role, shape.content)
}

pub spec fn share_placeholder(first: Shape, second: Shape) -> Bool {
  first.place is :placeholder(one)
    and second.place is :placeholder(other)
    and one.name == other.name
}

// --- The rules pass their check ---

pub spec fn can_be_followed(rules: Rules, from: Theme, to: Theme) -> Bool {
  every name, rule in rules.layouts {
    from.layouts.get(name) is some(old_layout)
      and to.layouts.get(rule.to) is some(new_layout)
      and pairs_are_allowed(rule, old_layout, new_layout)
  }
}

pub spec fn pairs_are_allowed(rule: LayoutRule, from: Layout, to: Layout) -> Bool {
  every name, target in rule.placeholders {
    pair_is_allowed(name, target, from, to) and every other, other_target in rule.placeholders {
      other == name or target is none or other_target != target
    }
  }
}

spec fn pair_is_allowed(name: Text, sent_to: Text?, from: Layout, to: Layout) -> Bool {
  source = from.placeholders.get(name) else return false
  target = sent_to else return true
  to.placeholders.get(target) is some(opening) and roles_can_pair(source.role, opening.role)
}

// Titles and footers keep to themselves, and a chart's placeholder only trades with a `content`.
pub spec fn roles_can_pair(from: Role, to: Role) -> Bool {
  may_become(from, to)
    and ((from == :chart) == (to == :chart) or from == :content or to == :content)
}

// --- What the list relies on ---

pub spec fn are_comparable(before: Deck, after: Deck) -> Bool {
  is_sound(before)
    and is_sound(after)
    and keeps_content(before, after)
    and keeps_roles(before, after)
}

// This is true of any slide that was read, and what a move made of it.
pub spec fn is_comparable(moved: SlideMove) -> Bool {
  (was, now) = (moved.was, moved.now)
  slide_is_sound(was.slide, was.theme)
    and slide_is_sound(now.slide, now.theme)
    and slide_keeps_content(was.slide, now.slide)
    and slide_keeps_roles(was.slide, was.theme, now.slide, now.theme)
}
