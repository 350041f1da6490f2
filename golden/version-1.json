{
  "theme": {
    "master": {
      "background": "#fdfeff",
      "frame": {"x": 10, "y": 20, "width": 900, "height": 700},
      "text": {"font": "Arial", "size": 18.5, "color": "#010203", "bold": true},
      "roles": [{"role": "subtitle", "style": {"italic": true}}, {"role": "footer"}]
    },
    "layouts": {
      "Main": {
        "background": "#a0b0c0",
        "placeholders": {
          "head": {"role": "title", "frame": {"x": 1, "y": 2, "width": 3, "height": 4}},
          "text": {"role": "body", "style": {"font": "Georgia", "bold": false}},
          "graph": {"role": "chart"},
          "any": {"role": "content"}
        }
      }
    }
  },
  "slides": [
    {
      "layout": "Main",
      "background": "#102030",
      "shapes": [
        {
          "place": {"placeholder": {"name": "head", "frame": {"x": 5, "y": 6, "width": 7, "height": 8}}},
          "style": {"size": 40},
          "content": {"text": [{"text": "Größe\n"}, {"text": "売上", "style": {"color": "#c00102"}}]}
        },
        {
          "place": {"placeholder": {"name": "graph"}},
          "content": {
            "chart": {
              "kind": "line",
              "title": "Sales",
              "categories": ["May", "June"],
              "series": [{"name": "North", "values": [1.5, -2]}]
            }
          }
        },
        {
          "place": {"loose": {"role": "caption", "frame": {"x": 9, "y": 10, "width": 11, "height": 12}}},
          "content": {"chart": {"kind": "pie", "categories": [], "series": []}}
        }
      ],
      "notes": "Pause here"
    }
  ]
}
