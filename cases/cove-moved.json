{
  "theme": {
    "master": {
      "background": "#fbf7ef",
      "frame": {"x": 80, "y": 200, "width": 840, "height": 660},
      "text": {"font": "Georgia", "size": 20.0, "color": "#1d3331", "bold": false, "italic": false},
      "roles": [
        {
          "role": "title",
          "frame": {"x": 80, "y": 50, "width": 840, "height": 130},
          "style": {"size": 36.0}
        }
      ]
    },
    "layouts": {
      "Plain": {
        "placeholders": {
          "heading": {"role": "title", "style": {}},
          "main": {"role": "content", "style": {}}
        }
      },
      "Signed": {
        "placeholders": {
          "heading": {"role": "title", "style": {}},
          "main": {"role": "body", "style": {}},
          "sign": {
            "role": "footer",
            "frame": {"x": 80, "y": 940, "width": 840, "height": 50},
            "style": {"size": 12.0}
          }
        }
      }
    }
  },
  "slides": [
    {
      "layout": "Plain",
      "shapes": [
        {
          "place": {"placeholder": {"name": "heading"}},
          "style": {},
          "content": {"text": [{"text": "Visits", "style": {}}]}
        },
        {
          "place": {"placeholder": {"name": "main"}},
          "style": {},
          "content": {
            "chart": {
              "kind": "bar",
              "title": "",
              "categories": ["Nov", "Dec"],
              "series": [{"name": "Visits", "values": [43, 48.2]}]
            }
          }
        },
        {
          "place": {
            "loose": {"role": "caption", "frame": {"x": 50, "y": 890, "width": 900, "height": 40}}
          },
          "style": {"size": 10.5, "italic": true},
          "content": {"text": [{"text": "Source: site logs", "style": {}}]}
        },
        {
          "place": {
            "loose": {"role": "footer", "frame": {"x": 50, "y": 950, "width": 600, "height": 40}}
          },
          "style": {"size": 9.0},
          "content": {"text": [{"text": "December", "style": {}}]}
        }
      ],
      "notes": ""
    },
    {
      "layout": "Signed",
      "shapes": [
        {
          "place": {"placeholder": {"name": "heading"}},
          "style": {},
          "content": {"text": [{"text": "Plans", "style": {}}]}
        },
        {
          "place": {"placeholder": {"name": "main"}},
          "style": {},
          "content": {"text": [{"text": "More search ads", "style": {}}]}
        },
        {
          "place": {"placeholder": {"name": "sign"}},
          "style": {},
          "content": {"text": [{"text": "December", "style": {}}]}
        },
        {
          "place": {
            "loose": {"role": "caption", "frame": {"x": 50, "y": 890, "width": 500, "height": 40}}
          },
          "style": {"size": 10.5},
          "content": {"text": [{"text": "Figures are rounded", "style": {}}]}
        },
        {
          "place": {
            "loose": {"role": "body", "frame": {"x": 750, "y": 870, "width": 200, "height": 60}}
          },
          "style": {},
          "content": {"text": [{"text": "Draft", "style": {}}]}
        }
      ],
      "notes": ""
    }
  ]
}
