const navy = Color { red: 0, green: 0, blue: 128 }
const red = Color { red: 200, green: 0, blue: 0 }
const heading = Look { font: "Georgia", size: 32, color: navy, bold: true }

test "an override replaces one property, and the rest are inherited" {
  expect Style {}.over(heading) == heading
  expect Style { color: red, bold: false }.over(heading)
    == Look { font: "Georgia", size: 32, color: red, bold: false }
}

test "repeats are removed one property at a time" {
  style = Style { font: "Georgia", size: 32.5, color: navy, bold: false, italic: false }
  expect style.without_repeats(heading) == Style { size: 32.5, bold: false }
}

test "a color is the same however it's spelled" {
  expect Color.read(each("navy", "#000080", "#000080FF", "rgb(0 0 128)")) == navy
  expect "{navy}" == "#000080"
}
