{
  "theme": {
    "master": {
      "background": "#ffffff",
      "frame": {"x": 50, "y": 190, "width": 900, "height": 700},
      "text": {"font": "Arial", "size": 18, "color": "#222222"},
      "roles": [
        {
          "role": "title",
          "frame": {"x": 50, "y": 40, "width": 900, "height": 120},
          "style": {"size": 32, "color": "#003366"}
        },
        {"role": "footer", "frame": {"x": 50, "y": 940, "width": 600, "height": 50}}
      ]
    },
    "layouts": {
      "Text": {
        "placeholders": {
          "title": {"role": "title"},
          "body": {"role": "body"},
          "foot": {"role": "footer"}
        }
      },
      "Chart": {
        "placeholders": {
          "title": {"role": "title"},
          "chart": {"role": "chart", "frame": {"x": 50, "y": 190, "width": 900, "height": 680}},
          "source": {"role": "caption", "frame": {"x": 50, "y": 885, "width": 900, "height": 50}},
          "foot": {"role": "footer"}
        }
      },
      "Two": {
        "placeholders": {
          "title": {"role": "title"},
          "left": {"role": "content", "frame": {"x": 50, "y": 190, "width": 435, "height": 700}},
          "right": {"role": "content", "frame": {"x": 515, "y": 190, "width": 435, "height": 700}}
        }
      },
      "Cover": {"placeholders": {"title": {"role": "title"}, "sub": {"role": "subtitle"}}}
    }
  },
  "slides": [
    {
      "layout": "Text",
      "shapes": [
        {
          "place": {"placeholder": {"name": "title"}},
          "style": {"color": "#003366"},
          "content": {"text": [{"text": "Highlights"}]}
        },
        {
          "place": {"placeholder": {"name": "body"}},
          "content": {
            "text": [
              {"text": "Visits "},
              {"text": "rose 12%", "style": {"color": "#003366", "font": "Georgia", "bold": true}},
              {"text": ", and costs fell", "style": {"font": "georgia"}}
            ]
          }
        },
        {"place": {"placeholder": {"name": "foot"}}, "content": {"text": [{"text": "December"}]}}
      ]
    },
    {
      "layout": "Chart",
      "shapes": [
        {"place": {"placeholder": {"name": "title"}}, "content": {"text": [{"text": "Visits"}]}},
        {
          "place": {"placeholder": {"name": "chart"}},
          "content": {
            "chart": {
              "kind": "bar",
              "categories": ["Dec"],
              "series": [{"name": "Visits", "values": [48.2]}]
            }
          }
        },
        {
          "place": {"placeholder": {"name": "source"}},
          "content": {"text": [{"text": "Source: site logs"}]}
        },
        {"place": {"placeholder": {"name": "foot"}}, "content": {"text": [{"text": "December"}]}}
      ]
    },
    {
      "layout": "Two",
      "shapes": [
        {"place": {"placeholder": {"name": "title"}}, "content": {"text": [{"text": "Channels"}]}},
        {
          "place": {"placeholder": {"name": "left"}},
          "content": {
            "chart": {
              "kind": "bar",
              "categories": ["Dec"],
              "series": [{"name": "Visits", "values": [48.2]}]
            }
          }
        },
        {
          "place": {"placeholder": {"name": "right"}},
          "content": {"text": [{"text": "Search led"}]}
        }
      ]
    },
    {
      "layout": "Text",
      "background": "#003366",
      "shapes": [
        {
          "place": {"placeholder": {"name": "title"}},
          "style": {"color": "#ffffff"},
          "content": {"text": [{"text": "Next steps"}]}
        },
        {
          "place": {"placeholder": {"name": "body"}},
          "style": {"color": "#fee715"},
          "content": {"text": [{"text": "Spend more"}]}
        }
      ]
    }
  ]
}
