{
  "theme": {
    "master": {
      "background": "#ffffff",
      "frame": {"x": 50, "y": 190, "width": 900, "height": 680},
      "text": {"font": "Arial", "size": 18, "color": "#222222"},
      "roles": [
        {
          "role": "title",
          "frame": {"x": 50, "y": 40, "width": 900, "height": 120},
          "style": {"size": 32}
        },
        {
          "role": "caption",
          "frame": {"x": 50, "y": 890, "width": 900, "height": 40},
          "style": {"size": 11}
        },
        {
          "role": "footer",
          "frame": {"x": 50, "y": 950, "width": 600, "height": 40},
          "style": {"size": 10}
        }
      ]
    },
    "layouts": {
      "Chart": {
        "placeholders": {
          "title": {"role": "title"},
          "chart": {"role": "chart"},
          "source": {"role": "caption"},
          "foot": {"role": "footer"}
        }
      },
      "Text": {
        "placeholders": {
          "title": {"role": "title"},
          "body": {"role": "body"},
          "foot": {"role": "footer"}
        }
      }
    }
  },
  "slides": [
    {
      "layout": "Chart",
      "shapes": [
        {
          "place": {"placeholder": {"name": "title"}},
          "style": {},
          "content": {"text": [{"text": "Visits"}]}
        },
        {
          "place": {"placeholder": {"name": "chart"}},
          "content": {
            "chart": {
              "kind": "bar",
              "categories": ["Nov", "Dec"],
              "series": [{"name": "Visits", "values": [43, 48.2]}]
            }
          }
        },
        {
          "place": {"placeholder": {"name": "source"}},
          "style": {"italic": true},
          "content": {"text": [{"text": "Source: site logs"}]}
        },
        {
          "place": {"placeholder": {"name": "foot"}},
          "style": {},
          "content": {"text": [{"text": "December"}]}
        }
      ]
    },
    {
      "layout": "Text",
      "shapes": [
        {
          "place": {"placeholder": {"name": "title"}},
          "style": {},
          "content": {"text": [{"text": "Plans"}]}
        },
        {
          "place": {"placeholder": {"name": "body"}},
          "style": {},
          "content": {"text": [{"text": "More search ads"}]}
        },
        {
          "place": {"placeholder": {"name": "foot"}},
          "style": {},
          "content": {"text": [{"text": "December"}]}
        },
        {
          "place": {
            "loose": {"role": "caption", "frame": {"x": 50, "y": 890, "width": 500, "height": 40}}
          },
          "content": {"text": [{"text": "Figures are rounded"}]}
        },
        {
          "place": {
            "loose": {"role": "body", "frame": {"x": 750, "y": 870, "width": 200, "height": 60}}
          },
          "content": {"text": [{"text": "Draft"}]}
        }
      ]
    }
  ]
}
