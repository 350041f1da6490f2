// One slide before and after a move, for the code and the claims that compare the two.

import ./deck { Slide }
import ./rules { Rules }
import ./theme { Layout, Theme }

// A slide, with the theme that it inherits from.
pub data ThemedSlide { slide: read Slide, theme: read Theme }

pub fn ThemedSlide.layout(self) -> read Layout { @slide.layout_in(@theme) }

// A shape has the same index in both slides. The rules are those that the move followed.
pub data SlideMove { was: ThemedSlide, now: ThemedSlide, rules: read Rules }
