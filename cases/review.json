{
  "theme": {
    "master": {
      "background": "#ffffff",
      "frame": {"x": 50, "y": 200, "width": 900, "height": 650},
      "text": {"font": "Arial", "size": 18, "color": "#000000"}
    },
    "layouts": {
      "Head": {
        "placeholders": {
          "title": {"role": "title", "frame": {"x": 50, "y": 50, "width": 900, "height": 100}}
        }
      },
      "Text": {
        "placeholders": {
          "title": {"role": "title", "frame": {"x": 50, "y": 50, "width": 900, "height": 100}},
          "body": {"role": "body", "frame": {"x": 50, "y": 200, "width": 900, "height": 650}}
        }
      },
      "Sourced": {
        "placeholders": {
          "title": {"role": "title", "frame": {"x": 50, "y": 50, "width": 900, "height": 100}},
          "body": {"role": "body", "frame": {"x": 50, "y": 200, "width": 900, "height": 650}},
          "source": {"role": "caption", "frame": {"x": 50, "y": 880, "width": 800, "height": 50}}
        }
      },
      "Long source": {
        "placeholders": {
          "title": {"role": "title", "frame": {"x": 50, "y": 50, "width": 900, "height": 100}},
          "body": {"role": "body", "frame": {"x": 50, "y": 200, "width": 900, "height": 650}},
          "source": {"role": "caption", "frame": {"x": 50, "y": 880, "width": 801, "height": 50}}
        }
      }
    }
  },
  "slides": [
    {
      "layout": "Head",
      "shapes": [
        {
          "place": {"placeholder": {"name": "title"}},
          "content": {"text": [{"text": "Costs "}, {"text": "margin 40%", "style": {"color": "#ffffff"}}]}
        }
      ]
    },
    {
      "layout": "Head",
      "shapes": [
        {
          "place": {"placeholder": {"name": "title"}},
          "content": {"text": [{"text": "Costs "}, {"text": "margin 40%", "style": {"color": "#fefefe"}}]}
        }
      ]
    },
    {
      "layout": "Head",
      "shapes": [
        {
          "place": {"placeholder": {"name": "title"}},
          "content": {"text": [{"text": "Costs "}, {"text": "margin 40%", "style": {"color": "#c00000"}}]}
        }
      ],
      "background": "#c00000"
    },
    {
      "layout": "Head",
      "shapes": [
        {
          "place": {"placeholder": {"name": "title"}},
          "content": {"text": [{"text": "Costs"}, {"text": " ", "style": {"color": "#ffffff"}}]}
        }
      ]
    },
    {
      "layout": "Head",
      "shapes": [
        {"place": {"placeholder": {"name": "title"}}, "content": {"text": [{"text": "Plans"}]}},
        {
          "place": {"loose": {"role": "body", "frame": {"x": 700, "y": 149, "width": 200, "height": 50}}},
          "content": {"text": [{"text": "Draft"}]}
        }
      ]
    },
    {
      "layout": "Head",
      "shapes": [
        {"place": {"placeholder": {"name": "title"}}, "content": {"text": [{"text": "Plans"}]}},
        {
          "place": {"loose": {"role": "body", "frame": {"x": 700, "y": 149, "width": 100, "height": 500}}},
          "content": {"text": [{"text": "Draft"}]}
        }
      ]
    },
    {
      "layout": "Head",
      "shapes": [
        {"place": {"placeholder": {"name": "title"}}, "content": {"text": [{"text": "Plans"}]}},
        {
          "place": {"loose": {"role": "body", "frame": {"x": 700, "y": 149, "width": 100, "height": 501}}},
          "content": {"text": [{"text": "Draft"}]}
        }
      ]
    },
    {
      "layout": "Head",
      "shapes": [
        {"place": {"placeholder": {"name": "title"}}, "content": {"text": [{"text": "Plans"}]}},
        {
          "place": {"loose": {"role": "body", "frame": {"x": 700, "y": 60, "width": 200, "height": 50}}},
          "content": {"text": [{"text": "Draft"}]}
        }
      ]
    },
    {
      "layout": "Sourced",
      "shapes": [
        {"place": {"placeholder": {"name": "title"}}, "content": {"text": [{"text": "Summary"}]}},
        {"place": {"placeholder": {"name": "body"}}, "content": {"text": [{"text": "Visits rose."}]}}
      ]
    },
    {
      "layout": "Long source",
      "shapes": [
        {"place": {"placeholder": {"name": "title"}}, "content": {"text": [{"text": "Summary"}]}},
        {"place": {"placeholder": {"name": "body"}}, "content": {"text": [{"text": "Visits rose."}]}}
      ]
    }
  ]
}
