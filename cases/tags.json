{
  "theme": {
    "master": {
      "background": "#ffffff",
      "frame": {"x": 50, "y": 200, "width": 900, "height": 700},
      "text": {"font": "Georgia", "size": 18, "color": "#000000"}
    },
    "layouts": {
      "Plain": {"placeholders": {"main": {"role": "body"}}},
      "Text": {"placeholders": {"main": {"role": "body"}}},
      "Blank": {"placeholders": {}},
      "Tag": {
        "placeholders": {
          "tag": {"role": "subtitle", "frame": {"x": 50, "y": 50, "width": 100, "height": 50}}
        }
      }
    }
  }
}
