{
  "layouts": {
    "Compare": {"to": "Rows", "placeholders": {"left head": "bottom head", "left": "bottom", "right head": "top head", "right": "top"}},
    "Columns": {"to": "Plain rows", "placeholders": {"left": "bottom"}},
    "Chart and text": {"to": "Text and chart", "placeholders": {"left head": "right head", "left": "right", "right head": "left head", "right": "left"}},
    "Stacked": {"to": "Side by side"},
    "Sourced": {"to": "Source first"},
    "Chart": {"to": "Wide chart"},
    "Fixed chart": {"to": "Same chart"},
    "Short": {"to": "Large"},
    "High": {"to": "Low"},
    "Tall": {"to": "Exact"},
    "Strip": {"to": "Thin"},
    "Big": {"to": "Small"}
  }
}
