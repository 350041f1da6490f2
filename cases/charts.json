{
  "theme": {
    "master": {
      "background": "#ffffff",
      "frame": {"x": 50, "y": 200, "width": 900, "height": 650},
      "text": {"font": "Arial", "size": 18, "color": "#000000"}
    },
    "layouts": {
      "Chart": {
        "placeholders": {
          "title": {"role": "title", "frame": {"x": 50, "y": 50, "width": 900, "height": 100}},
          "chart": {"role": "chart", "frame": {"x": 50, "y": 200, "width": 900, "height": 650}},
          "source": {"role": "caption", "frame": {"x": 50, "y": 880, "width": 400, "height": 50}},
          "base": {"role": "caption", "frame": {"x": 550, "y": 880, "width": 400, "height": 50}},
          "foot": {"role": "footer", "frame": {"x": 50, "y": 950, "width": 600, "height": 50}},
          "date": {"role": "footer", "frame": {"x": 700, "y": 950, "width": 250, "height": 50}}
        }
      },
      "Text": {
        "placeholders": {
          "title": {"role": "title", "frame": {"x": 50, "y": 50, "width": 900, "height": 100}},
          "body": {"role": "body", "frame": {"x": 50, "y": 200, "width": 900, "height": 650}},
          "foot": {"role": "footer", "frame": {"x": 50, "y": 950, "width": 600, "height": 50}}
        }
      }
    }
  },
  "slides": [
    {
      "layout": "Chart",
      "shapes": [
        {"place": {"placeholder": {"name": "title"}}, "content": {"text": [{"text": "Visits"}]}},
        {
          "place": {"placeholder": {"name": "chart"}},
          "content": {
            "chart": {
              "kind": "bar",
              "categories": ["Nov", "Dec"],
              "series": [{"name": "Visits", "values": [43, 48]}]
            }
          }
        },
        {"place": {"placeholder": {"name": "foot"}}, "content": {"text": [{"text": "Monthly report"}]}}
      ]
    },
    {
      "layout": "Chart",
      "shapes": [
        {"place": {"placeholder": {"name": "title"}}, "content": {"text": [{"text": "Visits"}]}},
        {
          "place": {"placeholder": {"name": "chart"}},
          "content": {
            "chart": {
              "kind": "bar",
              "categories": ["Nov", "Dec"],
              "series": [{"name": "Visits", "values": [43, 48]}]
            }
          }
        },
        {"place": {"placeholder": {"name": "foot"}}, "content": {"text": [{"text": "Monthly report"}]}},
        {"place": {"placeholder": {"name": "date"}}, "content": {"text": [{"text": "December"}]}}
      ]
    },
    {
      "layout": "Chart",
      "shapes": [
        {"place": {"placeholder": {"name": "title"}}, "content": {"text": [{"text": "Visits"}]}},
        {
          "place": {"placeholder": {"name": "chart"}},
          "content": {
            "chart": {
              "kind": "bar",
              "categories": ["Nov", "Dec"],
              "series": [{"name": "Visits", "values": [43, 48]}]
            }
          }
        },
        {"place": {"placeholder": {"name": "source"}}, "content": {"text": [{"text": "Source: logs"}]}},
        {"place": {"placeholder": {"name": "base"}}, "content": {"text": [{"text": "All users"}]}}
      ]
    },
    {
      "layout": "Text",
      "shapes": [
        {"place": {"placeholder": {"name": "title"}}, "content": {"text": [{"text": "Summary"}]}},
        {"place": {"placeholder": {"name": "body"}}, "content": {"text": [{"text": "Visits rose."}]}},
        {"place": {"placeholder": {"name": "foot"}}, "content": {"text": [{"text": "Monthly report"}]}}
      ]
    }
  ]
}
