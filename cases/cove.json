{
  "theme": {
    "master": {
      "background": "#fbf7ef",
      "frame": {"x": 80, "y": 200, "width": 840, "height": 660},
      "text": {"font": "Georgia", "size": 20, "color": "#1d3331"},
      "roles": [
        {
          "role": "title",
          "frame": {"x": 80, "y": 50, "width": 840, "height": 130},
          "style": {"size": 36}
        }
      ]
    },
    "layouts": {
      "Plain": {"placeholders": {"heading": {"role": "title"}, "main": {"role": "content"}}},
      "Signed": {
        "placeholders": {
          "heading": {"role": "title"},
          "main": {"role": "body"},
          "sign": {
            "role": "footer",
            "frame": {"x": 80, "y": 940, "width": 840, "height": 50},
            "style": {"size": 12}
          }
        }
      }
    }
  }
}
