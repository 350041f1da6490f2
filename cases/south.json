{
  "theme": {
    "master": {
      "background": "#101820",
      "frame": {"x": 50, "y": 200, "width": 900, "height": 650},
      "text": {"font": "Arial", "size": 18, "color": "#f2f2f2"}
    },
    "layouts": {
      "Heading": {
        "placeholders": {
          "title": {"role": "title", "frame": {"x": 50, "y": 50, "width": 900, "height": 150}}
        }
      },
      "Pair": {
        "placeholders": {
          "title": {"role": "title", "frame": {"x": 50, "y": 50, "width": 900, "height": 100}},
          "left": {"role": "content", "frame": {"x": 50, "y": 200, "width": 480, "height": 600}},
          "right": {"role": "content", "frame": {"x": 550, "y": 200, "width": 400, "height": 600}}
        }
      }
    }
  }
}
