// Estimates whether a shape can still be read, and finds the text that's meant not to be.

import colors
import unicode
import ./deck { Content, Run }
import ./style { Color, Look }
import ./theme { Format, full_extent }

// WCAG's minimum for large text.
const min_contrast = 3.0

fn light(channel: u8) -> F64 { colors.srgb_to_linear(F64(channel) / 255.0) }

fn luminance(color: Color) -> F64 {
  0.2126 * light(color.red) + 0.7152 * light(color.green) + 0.0722 * light(color.blue)
}

// Returns WCAG's contrast ratio, from 1 to 21.
pub fn contrast(first: Color, second: Color) -> F64 {
  a = luminance(first) + 0.05
  b = luminance(second) + 0.05
  if a > b { a / b } else { b / a }
}

// Returns each run's contrast, or none where it's blank. A chart's labels count as one run, which
// has the shape's look.
pub fn contrasts(content: Content, look: Look, background: Color) -> List<F64?> {
  :text(runs) = content else return [contrast(look.color, background)]
  runs.map(run => if run.text.is_blank() {
    none
  } else {
    contrast(run.style.color else look.color, background)
  })
}

// Each run is compared with itself, so one that was always faint can't hide that another has faded.
pub fn has_faded(before: [F64?], after: [F64?]) -> Bool {
  any at in 0..after.size {
    (before[at], after[at]) is (some(was), some(now)) and now < min_contrast and now < was
  }
}

// Returns whether each run is hidden, by having exactly the background's color. A chart's labels
// count as one run here too.
pub fn hidden_runs(content: Content, look: Look, background: Color) -> List<Bool> {
  :text(runs) = content else return [look.color == background]
  runs.map(run => (run.style.color else look.color) == background and not run.text.is_blank())
}

pub fn has_come_to_show(was_hidden: [Bool], is_hidden: [Bool]) -> Bool {
  any at in 0..is_hidden.size { was_hidden[at] and not is_hidden[at] }
}

// A deck has no fonts in it, so text is measured with typical proportions, on a standard wide
// slide.
const slide_width_points = 960.0
const slide_height_points = 540.0
const char_width_per_point = 0.5
const line_height_per_point = 1.2

// A paragraph as it would be on one line, in points.
type Paragraph { width: F64 = 0.0, font_size: F64 = 0.0 }

fn is_line_break(char: Char) -> Bool {
  char is '\n' | '\r' | '\u{b}' | '\u{c}' | '\u{85}' | '\u{2028}' | '\u{2029}'
}

// A Chinese character or an emoji is as wide as two letters, and an accent adds nothing.
fn width_in_letters(char: Char) -> Int {
  if char == '\t' { 1 } else { unicode.char_width(char) }
}

fn paragraphs(runs: [Run], look: Look) -> List<Paragraph> {
  var finished = List<Paragraph>(), current = Paragraph {}, previous: Char = ' '
  for run in runs {
    size = F64(run.style.over(look).size)
    for char in run.text.chars {
      is_end_of_cr_lf = previous == '\r' and char == '\n'
      previous = char
      if is_end_of_cr_lf { continue }

      current.font_size = max(current.font_size, size)
      if is_line_break(char) {
        finished.push(replace(edit current, Paragraph {}))
      } else {
        current.width += F64(width_in_letters(char)) * size * char_width_per_point
      }
    }
  }

  finished + [current]
}

// Returns the share of its frame's height that the text needs, which is over 1 if it overflows.
pub fn fullness(runs: [Run], format: Format) -> F64 {
  width = F64(format.frame.width) / F64(full_extent) * slide_width_points
  height = F64(format.frame.height) / F64(full_extent) * slide_height_points
  var needed = 0.0
  for paragraph in paragraphs(runs, format.look) {
    lines = max((paragraph.width / width).ceil(), 1.0)
    needed += lines * paragraph.font_size * line_height_per_point
  }

  needed / height
}
