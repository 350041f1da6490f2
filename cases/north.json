{
  "theme": {
    "master": {
      "background": "#ffffff",
      "frame": {"x": 50, "y": 200, "width": 900, "height": 650},
      "text": {"font": "Arial", "size": 18, "color": "#000000"}
    },
    "layouts": {
      "Head": {
        "placeholders": {
          "title": {"role": "title", "frame": {"x": 50, "y": 50, "width": 900, "height": 100}},
          "foot": {"role": "footer", "frame": {"x": 50, "y": 950, "width": 600, "height": 50}},
          "date": {"role": "footer", "frame": {"x": 700, "y": 950, "width": 250, "height": 50}}
        }
      },
      "Full chart": {
        "placeholders": {
          "title": {"role": "title", "frame": {"x": 50, "y": 50, "width": 900, "height": 100}},
          "chart": {"role": "chart", "frame": {"x": 50, "y": 170, "width": 900, "height": 700}}
        }
      },
      "Bare text": {
        "placeholders": {
          "title": {"role": "title", "frame": {"x": 50, "y": 50, "width": 900, "height": 100}},
          "body": {"role": "body", "frame": {"x": 50, "y": 200, "width": 900, "height": 650}}
        }
      },
      "Text and footer": {
        "placeholders": {
          "title": {"role": "title", "frame": {"x": 50, "y": 50, "width": 900, "height": 100}},
          "body": {"role": "body", "frame": {"x": 80, "y": 220, "width": 840, "height": 600}},
          "foot": {"role": "footer", "frame": {"x": 50, "y": 950, "width": 600, "height": 50}}
        }
      },
      "Two texts": {
        "placeholders": {
          "title": {"role": "title", "frame": {"x": 50, "y": 50, "width": 900, "height": 100}},
          "left": {"role": "body", "frame": {"x": 50, "y": 200, "width": 430, "height": 650}},
          "right": {"role": "body", "frame": {"x": 520, "y": 200, "width": 430, "height": 650}},
          "foot": {"role": "footer", "frame": {"x": 50, "y": 950, "width": 600, "height": 50}}
        }
      }
    }
  }
}
