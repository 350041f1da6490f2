import colors

const navy = colors.rgb(0, 0, 128)
const red = colors.rgb(200, 0, 0)
const heading = Look { font: "Georgia", size: 32, color: navy, bold: true }

test "an override replaces one property, and the rest are inherited" {
  expect Style {}.over(heading) == heading
  expect Style { color: red, bold: false }.over(heading)
    == Look { font: "Georgia", size: 32, color: red, bold: false }
}

test "repeats are removed one property at a time" {
  style = Style { font: "Georgia", size: 32.5, color: navy, bold: false, italic: false }
  expect style.without_repeats(heading) == Style { size: 32.5, bold: false }
}
