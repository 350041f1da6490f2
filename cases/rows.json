{
  "theme": {
    "master": {
      "background": "#ffffff",
      "frame": {"x": 0, "y": 0, "width": 1000, "height": 1000},
      "text": {"font": "Arial", "size": 18, "color": "#000000"}
    },
    "layouts": {
      "Rows": {"placeholders": {
        "top head": {"role": "subtitle", "frame": {"x": 50, "y": 190, "width": 900, "height": 60}},
        "top": {"role": "body", "frame": {"x": 50, "y": 250, "width": 900, "height": 250}},
        "bottom head": {"role": "subtitle", "frame": {"x": 50, "y": 520, "width": 900, "height": 60}},
        "bottom": {"role": "body", "frame": {"x": 50, "y": 580, "width": 900, "height": 250}}
      }},
      "Plain rows": {"placeholders": {
        "top": {"role": "body", "frame": {"x": 50, "y": 250, "width": 900, "height": 250}},
        "bottom": {"role": "body", "frame": {"x": 50, "y": 580, "width": 900, "height": 250}}
      }},
      "Text and chart": {"placeholders": {
        "left head": {"role": "subtitle", "frame": {"x": 50, "y": 200, "width": 430, "height": 70}},
        "left": {"role": "body", "frame": {"x": 50, "y": 280, "width": 430, "height": 600}},
        "right head": {"role": "subtitle", "frame": {"x": 520, "y": 200, "width": 430, "height": 70}},
        "right": {"role": "chart", "frame": {"x": 520, "y": 280, "width": 430, "height": 600}}
      }},
      "Side by side": {"placeholders": {
        "left head": {"role": "subtitle", "frame": {"x": 50, "y": 200, "width": 430, "height": 70}},
        "left": {"role": "body", "frame": {"x": 50, "y": 280, "width": 430, "height": 600}},
        "right head": {"role": "subtitle", "frame": {"x": 520, "y": 200, "width": 430, "height": 70}},
        "right": {"role": "body", "frame": {"x": 520, "y": 280, "width": 430, "height": 600}}
      }},
      "Source first": {"placeholders": {
        "source": {"role": "caption", "frame": {"x": 50, "y": 200, "width": 430, "height": 50}, "style": {"size": 10}},
        "chart": {"role": "chart", "frame": {"x": 50, "y": 260, "width": 430, "height": 640}}
      }},
      "Wide chart": {"placeholders": {
        "chart": {"role": "chart", "frame": {"x": 50, "y": 300, "width": 900, "height": 400}}
      }},
      "Same chart": {"placeholders": {
        "chart": {"role": "chart", "frame": {"x": 50, "y": 200, "width": 430, "height": 700}}
      }},
      "Large": {"placeholders": {
        "body": {"role": "body", "frame": {"x": 50, "y": 250, "width": 900, "height": 700}, "style": {"size": 24}}
      }},
      "Low": {"placeholders": {
        "body": {"role": "body", "frame": {"x": 50, "y": 780, "width": 900, "height": 200}, "style": {"size": 14}}
      }},
      "Exact": {"placeholders": {
        "body": {"role": "body", "frame": {"x": 50, "y": 200, "width": 900, "height": 240}, "style": {"size": 12}}
      }},
      "Thin": {"placeholders": {
        "body": {"role": "body", "frame": {"x": 50, "y": 200, "width": 900, "height": 60}, "style": {"size": 18}}
      }},
      "Small": {"placeholders": {
        "body": {"role": "body", "frame": {"x": 50, "y": 200, "width": 900, "height": 110}, "style": {"size": 12}}
      }}
    }
  }
}
