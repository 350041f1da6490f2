{
  "theme": {
    "master": {
      "background": "white",
      "frame": {"x": 50, "y": 200, "width": 900, "height": 700},
      "text": {"font": "Arial", "size": 18, "color": "#222222"},
      "roles": [
        {
          "role": "title",
          "frame": {"x": 50, "y": 50, "width": 900, "height": 120},
          "style": {"size": 32, "color": "#003366", "bold": true}
        },
        {"role": "caption", "style": {"size": 12, "italic": true}}
      ]
    },
    "layouts": {
      "Cover": {
        "placeholders": {
          "title": {"role": "title", "frame": {"x": 100, "y": 300, "width": 800, "height": 200}},
          "subtitle": {"role": "subtitle", "frame": {"x": 100, "y": 520, "width": 800, "height": 100}}
        }
      },
      "Text": {"placeholders": {"title": {"role": "title"}, "body": {"role": "body"}}},
      "Chart and notes": {
        "placeholders": {
          "title": {"role": "title"},
          "chart": {"role": "chart", "frame": {"x": 50, "y": 200, "width": 550, "height": 620}},
          "notes": {"role": "body", "frame": {"x": 630, "y": 200, "width": 320, "height": 620}},
          "source": {"role": "caption", "frame": {"x": 50, "y": 900, "width": 900, "height": 50}}
        }
      }
    }
  },
  "slides": [
    {
      "layout": "Cover",
      "shapes": [
        {
          "place": {"placeholder": {"name": "title"}},
          "style": {"font": "Arial", "color": "#003366"},
          "content": {"text": [{"text": "Monthly report"}]}
        },
        {
          "place": {"placeholder": {"name": "subtitle"}},
          "content": {"text": [{"text": "December", "style": {"color": "#444444"}}]}
        }
      ]
    },
    {
      "layout": "Text",
      "shapes": [
        {
          "place": {
            "placeholder": {"name": "title", "frame": {"x": 50, "y": 50, "width": 900, "height": 120}}
          },
          "content": {"text": [{"text": "Highlights"}]}
        },
        {
          "place": {"placeholder": {"name": "body"}},
          "content": {
            "text": [
              {"text": "Visits rose 12%.\nSign-ups ", "style": {"size": 18}},
              {"text": "fell 3%.", "style": {"size": 18, "color": "#c00000"}}
            ]
          }
        }
      ],
      "notes": "Sign-ups were closed for two days."
    },
    {
      "layout": "Chart and notes",
      "shapes": [
        {"place": {"placeholder": {"name": "title"}}, "content": {"text": [{"text": "Visits"}]}},
        {
          "place": {"placeholder": {"name": "chart"}},
          "content": {
            "chart": {
              "kind": "bar",
              "categories": ["October", "November", "December"],
              "series": [{"name": "Visits, in thousands", "values": [41.5, 43, 48.2]}]
            }
          }
        },
        {
          "place": {"placeholder": {"name": "notes"}},
          "content": {"text": [{"text": "The holiday campaign brought most of the rise."}]}
        },
        {
          "place": {"placeholder": {"name": "source"}},
          "content": {"text": [{"text": "Source: site logs"}]}
        }
      ]
    }
  ]
}
