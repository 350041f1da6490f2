{
  "theme": {
    "master": {
      "background": "#101820",
      "frame": {"x": 60, "y": 200, "width": 880, "height": 680},
      "text": {"font": "Inter", "size": 18, "color": "#f2f2f2"},
      "roles": [
        {
          "role": "title",
          "frame": {"x": 60, "y": 60, "width": 880, "height": 110},
          "style": {"size": 30}
        }
      ]
    },
    "layouts": {
      "One": {"placeholders": {"head": {"role": "title"}, "main": {"role": "content"}}},
      "Pair": {
        "placeholders": {
          "head": {"role": "title"},
          "a": {"role": "content", "frame": {"x": 60, "y": 200, "width": 425, "height": 680}},
          "b": {"role": "content", "frame": {"x": 515, "y": 200, "width": 425, "height": 680}}
        }
      },
      "Words": {
        "placeholders": {
          "head": {"role": "title"},
          "text": {"role": "body", "frame": {"x": 60, "y": 200, "width": 425, "height": 680}},
          "aside": {
            "role": "subtitle",
            "frame": {"x": 515, "y": 200, "width": 425, "height": 680}
          }
        }
      }
    }
  }
}
