// The small words that promises.stet and reasons.stet are written in. They describe a deck and the
// rules, and promise nothing. They call none of the program's code, so that one slip can't change
// both.

import ./deck { Content, Deck, Shape, Slide }
import ./rules { Rules }
import ./slide_move { SlideMove, ThemedSlide }
import ./style { Color, Look, Style }
import ./theme { Format, Frame, Layout, Master, Placeholder, Role, Theme }

// --- What a shape holds, and where ---

pub spec fn is_blank(content: Content) -> Bool {
  content is :text(runs) and every run in runs { run.text.is_blank() }
}

// A chart needs a placeholder for a chart or for any content, and text can be in any but a chart's.
pub spec fn holds(role: Role, content: Content) -> Bool {
  role == :content or (role == :chart) == (content is :chart(_))
}

// The placeholder that the shape is in, or none if it's loose.
pub spec fn place_of(shape: Shape) -> Text? {
  :placeholder(binding) = shape.place else return none
  binding.name
}

// The role of the placeholder that the shape fills, or none if it's loose.
pub spec fn role_of(shape: Shape, layout: Layout) -> Role? {
  :placeholder(binding) = shape.place else return none
  layout.placeholders.get(binding.name)?.role
}

pub spec fn fills(shape: Shape, name: Text) -> Bool {
  shape.place is :placeholder(binding) and binding.name == name and not is_blank(shape.content)
}

// --- What a slide and its shapes inherit ---

pub spec fn layout_of(themed: ThemedSlide) -> Layout {
  themed.theme.layouts.get(themed.slide.layout) else Layout {}
}

pub spec fn background_of(themed: ThemedSlide) -> Color {
  themed.slide.background else layout_of(themed).background else themed.theme.master.background
}

pub spec fn overridden(look: Look, style: Style) -> Look {
  Look {
    font: style.font else look.font,
    size: style.size else look.size,
    color: style.color else look.color,
    bold: style.bold else look.bold,
    italic: style.italic else look.italic,
  }
}

pub spec fn master_look(master: Master, role: Role) -> Look {
  entry = master.roles.first_where(each => each.role == role) else return master.text
  overridden(master.text, entry.style)
}

pub spec fn master_frame(master: Master, role: Role) -> Frame {
  entry = master.roles.first_where(each => each.role == role) else return master.frame
  entry.frame else master.frame
}

// The role and the frame that a layout gives the placeholder of this name, if there is one.
pub spec fn role_and_frame_of(name: Text?, layout: Layout, master: Master) -> (Role, Frame)? {
  placeholder = try layout.placeholders.get(try name)
  (placeholder.role, placeholder.frame else master_frame(master, placeholder.role))
}

// Where a shape is and how it looks. This is only meant for one whose placeholder exists.
pub spec fn format_of(shape: Shape, layout: Layout, master: Master) -> Format {
  match shape.place {
    :loose(loose) => Format {
      frame: loose.frame,
      look: overridden(master_look(master, loose.role), shape.style),
    }
    :placeholder(binding) => {
      placeholder = layout.placeholders.get(binding.name) else Placeholder { role: :body }
      inherited = overridden(master_look(master, placeholder.role), placeholder.style)
      Format {
        frame: binding.frame else placeholder.frame else master_frame(master, placeholder.role),
        look: overridden(inherited, shape.style),
      }
    }
  }
}

pub spec fn shape_at(themed: ThemedSlide, at: Int) -> Shape {
  require 0 <= at < themed.slide.shapes.size

  themed.slide.shapes[at]
}

pub spec fn format_at(themed: ThemedSlide, at: Int) -> Format {
  require 0 <= at < themed.slide.shapes.size

  format_of(themed.slide.shapes[at], layout_of(themed), themed.theme.master)
}

// --- How two frames lie ---

pub spec fn share_area(a: Frame, b: Frame) -> Bool {
  max(a.x, b.x) < min(a.x + a.width, b.x + b.width)
    and max(a.y, b.y) < min(a.y + a.height, b.y + b.height)
}

pub spec fn area_in_both(a: Frame, b: Frame) -> Int {
  if not share_area(a, b) { return 0 }
  (min(a.x + a.width, b.x + b.width) - max(a.x, b.x))
    * (min(a.y + a.height, b.y + b.height) - max(a.y, b.y))
}

pub spec fn smaller_area(a: Frame, b: Frame) -> Int { min(a.width * a.height, b.width * b.height) }

pub spec fn is_inside(inner: Frame, outer: Frame) -> Bool {
  outer.x <= inner.x
    and outer.y <= inner.y
    and inner.x + inner.width <= outer.x + outer.width
    and inner.y + inner.height <= outer.y + outer.height
}

// `a` is wholly above `b` and shares some of its width, or wholly to its left and shares some of
// its height.
pub spec fn comes_before(a: Frame, b: Frame) -> Bool {
  (a.y + a.height <= b.y and max(a.x, b.x) < min(a.x + a.width, b.x + b.width))
    or (a.x + a.width <= b.x and max(a.y, b.y) < min(a.y + a.height, b.y + b.height))
}

// --- What the rules ask of a shape ---

// What the rules have for the placeholder that this shape of the slide is in, if they name it.
spec fn entry_for(shape: Shape, slide: Slide, rules: Rules) -> Text?? {
  :placeholder(binding) = shape.place else return none
  rule = rules.layouts.get(slide.layout) else return none
  rule.placeholders.get(binding.name)
}

// The new placeholder that the rules send the shape to.
pub spec fn target_of(shape: Shape, slide: Slide, rules: Rules) -> Text? {
  entry_for(shape, slide, rules) else none
}

// The rules ask for the shape to leave its placeholder and get no other, by `null` or by its role.
pub spec fn is_set_loose(shape: Shape, slide: Slide, theme: Theme, rules: Rules) -> Bool {
  if entry_for(shape, slide, rules) is some(target) { return target is none }
  layout = theme.layouts.get(slide.layout) else return false
  role_of(shape, layout) is some(role) and rules.loose.has(role)
}

// --- A slide before and after ---

pub spec fn move_at(before: Deck, after: Deck, rules: Rules, at: Int) -> SlideMove {
  require 0 <= at < min(before.slides.size, after.slides.size)

  SlideMove {
    was: ThemedSlide { slide: before.slides[at], theme: before.theme },
    now: ThemedSlide { slide: after.slides[at], theme: after.theme },
    rules,
  }
}

// There's a shape `at`, and it has something to see.
pub spec fn shows(moved: SlideMove, at: Int) -> Bool {
  0 <= at < min(moved.was.slide.shapes.size, moved.now.slide.shapes.size)
    and not is_blank(moved.now.slide.shapes[at].content)
}

pub spec fn target_at(moved: SlideMove, at: Int) -> Text? {
  require 0 <= at < moved.was.slide.shapes.size

  target_of(moved.was.slide.shapes[at], moved.was.slide, moved.rules)
}

pub spec fn is_set_loose_at(moved: SlideMove, at: Int) -> Bool {
  require 0 <= at < moved.was.slide.shapes.size

  is_set_loose(moved.was.slide.shapes[at], moved.was.slide, moved.was.theme, moved.rules)
}
