{
  "layouts": {"Chart": {"to": "One", "placeholders": {"chart": "main", "source": null}}},
  "loose": ["footer"],
  "colors": {"#036": "#fee715", "#fee715": "#003366", "white": "#101820", "#abcdef": "black"},
  "fonts": {"Georgia": "Lora", "Arial": "Lora"}
}
