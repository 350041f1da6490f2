{
  "layouts": {
    "Chart and notes": {"to": "Two columns", "placeholders": {"chart": "left", "source": null}}
  },
  "loose": ["footer"],
  "colors": {"#444444": "#cfe8e4", "#c00000": "#b4432f"},
  "fonts": {"Verdana": "Georgia"},
  "sizes": {"footer": 10, "caption": 10.5}
}
