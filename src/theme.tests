const white = Color { red: 255, green: 255, blue: 255 }
const black = Color { red: 0, green: 0, blue: 0 }
const middle = Frame { x: 50, y: 200, width: 900, height: 700 }
const top = Frame { x: 50, y: 50, width: 900, height: 100 }

fn sample_master() -> Master {
  Master {
    background: white,
    frame: middle,
    text: Look { font: "Arial", size: 18, color: black },
    roles: [Placeholder { role: :title, frame: top, style: Style { size: 32, bold: true } }],
  }
}

test "a placeholder inherits from the master's entry for its role, and then from its defaults" {
  master = sample_master()
  expect Placeholder { role: :body }.format(master) == Format { frame: middle, look: master.text }
  expect Placeholder { role: :title }.format(master)
    == Format { frame: top, look: Look { font: "Arial", size: 32, color: black, bold: true } }
}

test "a layout's overrides win over the master's" {
  master = sample_master()
  expect Placeholder { role: :title, frame: middle, style: Style { size: 48 } }.format(master)
    == Format { frame: middle, look: Look { font: "Arial", size: 48, color: black, bold: true } }
  expect Layout {}.background_on(master) == white
  expect Layout { background: black }.background_on(master) == black
}
