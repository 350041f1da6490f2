{
  "theme": {
    "master": {
      "background": "#ffffff",
      "frame": {"x": 50, "y": 200, "width": 900, "height": 700},
      "text": {"font": "Arial", "size": 18, "color": "#000000"},
      "roles": [
        {
          "role": "footer",
          "frame": {"x": 50, "y": 920, "width": 900, "height": 60},
          "style": {"size": 12}
        }
      ]
    },
    "layouts": {
      "Text": {"placeholders": {"body": {"role": "body"}, "foot": {"role": "footer"}}},
      "Badge": {
        "placeholders": {
          "sub": {"role": "subtitle", "frame": {"x": 50, "y": 50, "width": 900, "height": 100}}
        }
      },
      "Sourced": {
        "placeholders": {
          "body": {"role": "body"},
          "source": {"role": "caption", "frame": {"x": 50, "y": 920, "width": 900, "height": 60}}
        }
      }
    }
  },
  "slides": [
    {
      "layout": "Text",
      "shapes": [
        {
          "place": {
            "placeholder": {
              "name": "body",
              "frame": {"x": 50, "y": 200, "width": 900, "height": 700}
            }
          },
          "style": {"size": 18},
          "content": {
            "text": [
              {"text": "Up", "style": {"font": "Arial"}},
              {"text": " 12%", "style": {"font": "Georgia"}}
            ]
          }
        },
        {
          "place": {"placeholder": {"name": "foot"}},
          "style": {"size": 14},
          "content": {"text": [{"text": "December"}]}
        }
      ],
      "background": "#ffffff",
      "notes": "Pause here"
    },
    {
      "layout": "Text",
      "shapes": [
        {"place": {"placeholder": {"name": "body"}}, "content": {"text": [{"text": "Down"}]}},
        {
          "place": {"placeholder": {"name": "foot"}},
          "style": {"size": 12},
          "content": {"text": [{"text": "December"}, {"text": " draft", "style": {"size": 14}}]}
        }
      ]
    },
    {
      "layout": "Sourced",
      "shapes": [
        {"place": {"placeholder": {"name": "body"}}, "content": {"text": [{"text": " "}]}},
        {
          "place": {"placeholder": {"name": "source"}},
          "content": {"text": [{"text": "Site logs"}]}
        }
      ]
    },
    {
      "layout": "Badge",
      "shapes": [
        {"place": {"placeholder": {"name": "sub"}}, "content": {"text": [{"text": "売売売売売"}]}}
      ]
    },
    {
      "layout": "Badge",
      "shapes": [
        {"place": {"placeholder": {"name": "sub"}}, "content": {"text": [{"text": "売売売売売売"}]}}
      ]
    },
    {
      "layout": "Badge",
      "shapes": [
        {
          "place": {"placeholder": {"name": "sub"}},
          "content": {"text": [{"text": "⚠️⚠️⚠️⚠️⚠️⚠️⚠️⚠️⚠️⚠️"}]}
        }
      ]
    },
    {
      "layout": "Badge",
      "shapes": [
        {"place": {"placeholder": {"name": "sub"}}, "content": {"text": [{"text": "👍🏽👍🏽👍🏽"}]}}
      ]
    }
  ]
}
