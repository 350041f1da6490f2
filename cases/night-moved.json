{
  "theme": {
    "master": {
      "background": "#101820",
      "frame": {"x": 60, "y": 200, "width": 880, "height": 680},
      "text": {"font": "Inter", "size": 18, "color": "#f2f2f2"},
      "roles": [
        {
          "role": "title",
          "frame": {"x": 60, "y": 60, "width": 880, "height": 110},
          "style": {"size": 30}
        }
      ]
    },
    "layouts": {
      "One": {"placeholders": {"head": {"role": "title"}, "main": {"role": "content"}}},
      "Pair": {
        "placeholders": {
          "head": {"role": "title"},
          "a": {"role": "content", "frame": {"x": 60, "y": 200, "width": 425, "height": 680}},
          "b": {"role": "content", "frame": {"x": 515, "y": 200, "width": 425, "height": 680}}
        }
      },
      "Words": {
        "placeholders": {
          "head": {"role": "title"},
          "text": {"role": "body", "frame": {"x": 60, "y": 200, "width": 425, "height": 680}},
          "aside": {
            "role": "subtitle",
            "frame": {"x": 515, "y": 200, "width": 425, "height": 680}
          }
        }
      }
    }
  },
  "slides": [
    {
      "layout": "One",
      "shapes": [
        {
          "place": {"placeholder": {"name": "head"}},
          "content": {"text": [{"text": "Highlights"}]}
        },
        {
          "place": {"placeholder": {"name": "main"}},
          "content": {
            "text": [
              {"text": "Visits "},
              {"text": "rose 12%", "style": {"font": "Lora", "color": "#fee715", "bold": true}},
              {"text": ", and costs fell", "style": {"font": "georgia"}}
            ]
          }
        },
        {
          "place": {
            "loose": {"role": "footer", "frame": {"x": 50, "y": 940, "width": 600, "height": 50}}
          },
          "content": {"text": [{"text": "December"}]}
        }
      ]
    },
    {
      "layout": "One",
      "shapes": [
        {"place": {"placeholder": {"name": "head"}}, "content": {"text": [{"text": "Visits"}]}},
        {
          "place": {"placeholder": {"name": "main"}},
          "content": {
            "chart": {
              "kind": "bar",
              "categories": ["Dec"],
              "series": [{"name": "Visits", "values": [48.2]}]
            }
          }
        },
        {
          "place": {
            "loose": {"role": "caption", "frame": {"x": 50, "y": 885, "width": 900, "height": 50}}
          },
          "content": {"text": [{"text": "Source: site logs"}]}
        },
        {
          "place": {
            "loose": {"role": "footer", "frame": {"x": 50, "y": 940, "width": 600, "height": 50}}
          },
          "content": {"text": [{"text": "December"}]}
        }
      ]
    },
    {
      "layout": "Pair",
      "shapes": [
        {"place": {"placeholder": {"name": "head"}}, "content": {"text": [{"text": "Channels"}]}},
        {
          "place": {"placeholder": {"name": "a"}},
          "content": {
            "chart": {
              "kind": "bar",
              "categories": ["Dec"],
              "series": [{"name": "Visits", "values": [48.2]}]
            }
          }
        },
        {"place": {"placeholder": {"name": "b"}}, "content": {"text": [{"text": "Search led"}]}}
      ]
    },
    {
      "layout": "One",
      "background": "#fee715",
      "shapes": [
        {
          "place": {"placeholder": {"name": "head"}},
          "style": {"color": "#101820"},
          "content": {"text": [{"text": "Next steps"}]}
        },
        {
          "place": {"placeholder": {"name": "main"}},
          "style": {"color": "#003366"},
          "content": {"text": [{"text": "Spend more"}]}
        }
      ]
    }
  ]
}
