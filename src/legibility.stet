// Estimates whether a shape can still be read, and finds the text that's meant not to be.

import big
import colors
import unicode
import ./deck { Content, Run }
import ./reasons
import ./style { Color, Look }
import ./theme { Format, full_extent }

// WCAG's minimum for large text.
const min_contrast = 3.0

fn light(channel: u8) -> F64 { colors.srgb_to_linear(F64(channel) / 255.0) }

fn luminance(color: Color) -> F64 {
  0.2126 * light(color.red) + 0.7152 * light(color.green) + 0.0722 * light(color.blue)
}

// Returns WCAG's contrast ratio, from 1 to 21.
pub fn contrast(first: Color, second: Color) -> F64 {
  a = luminance(first) + 0.05
  b = luminance(second) + 0.05
  if a > b { a / b } else { b / a }
}

// The color of each of a shape's runs, or none where it's blank, and what they're seen against.
pub data Coloring { runs: List<Color?>, background: Color }

// A chart's labels count as one run, which has the shape's look.
pub fn Coloring.of(content: Content, look: Look, background: Color) -> Coloring {
  runs: List<Color?> = match content {
    :text(text) =>
      text.map(run => if run.text.is_blank() { none } else { run.style.color else look.color })
    :chart(_) => [look.color]
  }

  Coloring { runs, background }
}

fn Coloring.contrast_of(self, run: Int) -> F64? { contrast(try @runs[run], @background) }

fn Coloring.hides(self, run: Int) -> Bool { @runs[run] == @background }

// Each run is compared with itself, so one that was always faint can't hide that another has faded.
pub fn has_faded(was: Coloring, now: Coloring) -> Bool {
  any run in 0..now.runs.size {
    now.contrast_of(run) is some(ratio)
      and ratio < min_contrast
      and was.contrast_of(run) is some(old_ratio)
      and ratio < old_ratio
  }
}

pub fn has_come_to_show(was: Coloring, now: Coloring) -> Bool {
  any run in 0..now.runs.size { was.hides(run) and not now.hides(run) }
}

// A deck has no fonts in it, so text is measured with typical proportions, on a standard wide
// slide. Lengths are in hundredths of a point, in which all of them are whole numbers.
const thousandth_of_width = 96    // The slide is 960 points wide,
const thousandth_of_height = 54   // and 540 high.
const letter_width_per_tenth = 5  // A letter's width is half its size,
const line_height_per_tenth = 12  // and a line's height is 1.2 times it.

// A paragraph as it would be on one line. Its font size is in tenths of a point.
pub data Paragraph { width: i128 = 0, font_size: Int = 0 }

fn is_line_break(char: Char) -> Bool {
  char is '\n' | '\r' | '\u{b}' | '\u{c}' | '\u{85}' | '\u{2028}' | '\u{2029}'
}

// A Chinese character or most emoji are as wide as two letters, and an accent adds nothing. An
// emoji that's made of several characters is measured by its parts.
fn width_in_letters(char: Char) -> Int {
  if char == '\t' { 1 } else { unicode.char_width(char) }
}

pub fn paragraphs(runs: [Run], look: Look) -> List<Paragraph> {
  var finished = List<Paragraph>(), current = Paragraph {}, previous: Char = ' '
  for run in runs {
    size = run.style.over(look).size.units
    for char in run.text.chars {
      is_end_of_cr_lf = previous == '\r' and char == '\n'
      previous = char
      if is_end_of_cr_lf { continue }

      current.font_size = max(current.font_size, size)
      if is_line_break(char) {
        finished.push(replace(edit current, Paragraph {}))
      } else {
        current.width += i128(size) * width_in_letters(char) * letter_width_per_tenth
      }
    }
  }

  finished + [current]
}

// Returns the height that the text needs. Sizes have no limit, so this may outgrow even an i128.
fn text_height(runs: [Run], format: Format) -> big.Integer {
  claim result.value() == reasons.height_of(paragraphs(runs, format.look), format.frame)

  width = format.frame.width * thousandth_of_width
  var sizes = big.Integer.from_int(0)
  all = paragraphs(runs, format.look)
  for at, paragraph in all {
    invariant sizes.value() * line_height_per_tenth == reasons.height_of(all[..at], format.frame)

    lines = max((paragraph.width + width - 1) / width, 1)
    sizes = sizes.add(big.Integer.from_i128(lines).mul_int(paragraph.font_size))
  }

  sizes.mul_int(line_height_per_tenth)
}

// Whether text runs past the end of its room, and further than it did. The rooms are in thousandths
// of the slide's height.
fn runs_further(old_height: big.Integer, old_room: Int, height: big.Integer, room: Int) -> Bool {
  excess = height.sub_int(room * thousandth_of_height)
  excess.sign() > 0 and excess.compare(old_height.sub_int(old_room * thousandth_of_height)) > 0
}

// Whether the text runs further past the bottom of its frame than it did, or of the slide.
pub fn overflows_further(old_runs: [Run], was: Format, runs: [Run], now: Format) -> Bool {
  claim result == reasons.overflows(old_runs, was, runs, now)

  // Most text fits its frame, which lies within the slide, so this saves measuring it twice.
  height = text_height(runs, now)
  if height.to_int() is some(needed) and needed <= now.frame.height * thousandth_of_height {
    return false
  }

  old_height = text_height(old_runs, was)
  runs_further(old_height, was.frame.height, height, now.frame.height)
    or runs_further(old_height, full_extent - was.frame.y, height, full_extent - now.frame.y)
}
