{
  "theme": {
    "master": {
      "background": "#ffffff",
      "frame": {"x": 50, "y": 200, "width": 900, "height": 700},
      "text": {"font": "Georgia", "size": 18.0, "color": "#000000"}
    },
    "layouts": {
      "Plain": {"placeholders": {"main": {"role": "body"}}},
      "Text": {"placeholders": {"main": {"role": "body"}}},
      "Tag": {
        "placeholders": {
          "tag": {"role": "subtitle", "frame": {"x": 50, "y": 50, "width": 100, "height": 50}}
        }
      }
    }
  },
  "slides": [
    {
      "layout": "Text",
      "shapes": [
        {
          "place": {"placeholder": {"name": "main"}},
          "content": {"text": [{"text": "Up"}, {"text": " 12%", "style": {"font": "Georgia"}}]}
        },
        {
          "place": {
            "loose": {"role": "footer", "frame": {"x": 50, "y": 920, "width": 900, "height": 60}}
          },
          "style": {"size": 14.0},
          "content": {"text": [{"text": "December"}]}
        }
      ],
      "notes": "Pause here"
    },
    {
      "layout": "Text",
      "shapes": [
        {"place": {"placeholder": {"name": "main"}}, "content": {"text": [{"text": "Down"}]}},
        {
          "place": {
            "loose": {"role": "footer", "frame": {"x": 50, "y": 920, "width": 900, "height": 60}}
          },
          "style": {"size": 9.0},
          "content": {"text": [{"text": "December"}, {"text": " draft", "style": {"size": 14.0}}]}
        }
      ]
    },
    {
      "layout": "Plain",
      "shapes": [
        {
          "place": {
            "loose": {"role": "body", "frame": {"x": 50, "y": 200, "width": 900, "height": 700}}
          },
          "content": {"text": [{"text": " "}]}
        },
        {"place": {"placeholder": {"name": "main"}}, "content": {"text": [{"text": "Site logs"}]}}
      ]
    },
    {
      "layout": "Tag",
      "shapes": [
        {"place": {"placeholder": {"name": "tag"}}, "content": {"text": [{"text": "売売売売売"}]}}
      ]
    },
    {
      "layout": "Tag",
      "shapes": [
        {"place": {"placeholder": {"name": "tag"}}, "content": {"text": [{"text": "売売売売売売"}]}}
      ]
    },
    {
      "layout": "Tag",
      "shapes": [
        {
          "place": {"placeholder": {"name": "tag"}},
          "content": {"text": [{"text": "⚠️⚠️⚠️⚠️⚠️⚠️⚠️⚠️⚠️⚠️"}]}
        }
      ]
    },
    {
      "layout": "Tag",
      "shapes": [
        {"place": {"placeholder": {"name": "tag"}}, "content": {"text": [{"text": "👍🏽👍🏽👍🏽"}]}}
      ]
    }
  ]
}
