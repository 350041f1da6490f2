{
  "theme": {
    "master": {
      "background": "#fbf7ef",
      "frame": {"x": 80, "y": 230, "width": 840, "height": 660},
      "text": {"font": "Georgia", "size": 20, "color": "#1d3331"},
      "roles": [
        {
          "role": "title",
          "frame": {"x": 80, "y": 60, "width": 840, "height": 130},
          "style": {"size": 36, "color": "#0b6b62"}
        }
      ]
    },
    "layouts": {
      "Opening": {
        "background": "#0b3b37",
        "placeholders": {
          "heading": {
            "role": "title",
            "frame": {"x": 80, "y": 350, "width": 840, "height": 200},
            "style": {"size": 54, "color": "white"}
          },
          "tagline": {
            "role": "subtitle",
            "frame": {"x": 80, "y": 570, "width": 840, "height": 100},
            "style": {"color": "#cfe8e4"}
          }
        }
      },
      "One column": {"placeholders": {"heading": {"role": "title"}, "main": {"role": "content"}}},
      "Two columns": {
        "placeholders": {
          "heading": {"role": "title"},
          "left": {"role": "content", "frame": {"x": 80, "y": 230, "width": 480, "height": 660}},
          "right": {"role": "content", "frame": {"x": 590, "y": 230, "width": 330, "height": 660}}
        }
      },
      "Blank": {}
    }
  }
}
