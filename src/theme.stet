// A house style: a master, and the layouts that inherit from it.

import ./style { Color, Look, Style }

// Positions are in thousandths of the slide's width and height, so they mean the same on a slide of
// any size.
pub const full_extent = 1000

pub type Offset = Int where 0 <= it < full_extent
pub type Extent = Int where 0 < it <= full_extent

pub data Frame { x: Offset, y: Offset, width: Extent, height: Extent }
  where x + width <= full_extent and y + height <= full_extent, "must lie within the slide"

pub fn Frame.right(self) -> Int { @x + @width }
pub fn Frame.bottom(self) -> Int { @y + @height }
pub fn Frame.area(self) -> Int { @width * @height }

pub fn Frame.overlaps(self, other: Frame) -> Bool {
  @x < other.right() and other.x < @right() and @y < other.bottom() and other.y < @bottom()
}

// Whether it's wholly above the other and shares some of its width, or wholly to its left and
// shares some of its height.
pub fn Frame.comes_before(self, other: Frame) -> Bool {
  (@bottom() <= other.y and @x < other.right() and other.x < @right())
    or (@right() <= other.x and @y < other.bottom() and other.y < @bottom())
}

pub fn Frame.common_area(self, other: Frame) -> Int {
  if not @overlaps(other) { return 0 }
  width = min(@right(), other.right()) - max(@x, other.x)
  height = min(@bottom(), other.bottom()) - max(@y, other.y)
  width * height
}

// What a placeholder is for. `content` is for either body text or a chart.
pub type Role = title | subtitle | body | caption | footer | chart | content

pub data Placeholder { role: Role, frame: Frame? = none, style: Style = Style {} }

pub data Master {
  background: Color,
  frame: Frame,
  text: Look,
  roles: List<Placeholder> = [],  // These override the frame and the text for one role each.
} where roles.all(one => roles.count(other => other.role == one.role) == 1), "has a role twice"

pub data Layout { background: Color? = none, placeholders: Map<Text, Placeholder> = Map() }

pub type Layouts = Map<Text, Layout> where not it.is_empty(), "must have a layout"
pub data Theme { master: Master, layouts: Layouts }

// A position and a look, with nothing left to inherit.
pub data Format { frame: Frame, look: Look }

fn Placeholder.over(self, inherited: Format) -> Format {
  Format { frame: @frame else inherited.frame, look: @style.over(inherited.look) }
}

pub fn Master.role_format(self, role: Role) -> Format {
  base = Format { frame: @frame, look: @text }
  for_role = @roles.first_where(each => each.role == role) else return base
  for_role.over(base)
}

// Returns what a shape inherits from this placeholder of a layout.
pub fn Placeholder.format(self, master: Master) -> Format { @over(master.role_format(@role)) }

pub fn Layout.background_on(self, master: Master) -> Color { @background else master.background }

pub fn Layout.placeholder(self, name: Str) -> read Placeholder {
  @placeholders.get(name) else panic("a checked shape's placeholder exists")
}
