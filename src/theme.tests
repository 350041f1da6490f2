import ./fixtures { black, master_with, middle, top, white }

test "a placeholder inherits from the master's entry for its role, and then from its defaults" {
  master = master_with("Arial")
  expect Placeholder { role: :body }.format(master) == Format { frame: middle, look: master.text }
  expect Placeholder { role: :title }.format(master)
    == Format { frame: top, look: Look { font: "Arial", size: 32, color: black, bold: true } }
}

test "a layout's overrides win over the master's" {
  master = master_with("Arial")
  expect Placeholder { role: :title, frame: middle, style: Style { size: 48 } }.format(master)
    == Format { frame: middle, look: Look { font: "Arial", size: 48, color: black, bold: true } }
  expect Layout {}.background_on(master) == white
  expect Layout { background: black }.background_on(master) == black
}
