{
  "layouts": {
    "Compare": {"to": "Rows"},
    "Columns": {"to": "Plain rows"},
    "Chart and text": {"to": "Text and chart"},
    "Stacked": {"to": "Side by side"},
    "Sourced": {"to": "Source first"},
    "Chart": {"to": "Wide chart"},
    "Fixed chart": {"to": "Same chart"},
    "Short": {"to": "Large"},
    "High": {"to": "Low"},
    "Tall": {"to": "Exact"},
    "Strip": {"to": "Thin"},
    "Big": {"to": "Small"}
  }
}
