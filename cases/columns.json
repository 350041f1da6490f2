{
  "theme": {
    "master": {
      "background": "#ffffff",
      "frame": {"x": 0, "y": 0, "width": 1000, "height": 1000},
      "text": {"font": "Arial", "size": 18, "color": "#000000"}
    },
    "layouts": {
      "Compare": {"placeholders": {
        "left head": {"role": "subtitle", "frame": {"x": 50, "y": 200, "width": 430, "height": 70}},
        "left": {"role": "body", "frame": {"x": 50, "y": 280, "width": 430, "height": 600}},
        "right head": {"role": "subtitle", "frame": {"x": 520, "y": 200, "width": 430, "height": 70}},
        "right": {"role": "body", "frame": {"x": 520, "y": 280, "width": 430, "height": 600}}
      }},
      "Columns": {"placeholders": {
        "left": {"role": "body", "frame": {"x": 50, "y": 280, "width": 430, "height": 600}},
        "right": {"role": "body", "frame": {"x": 520, "y": 280, "width": 430, "height": 600}}
      }},
      "Chart and text": {"placeholders": {
        "left head": {"role": "subtitle", "frame": {"x": 50, "y": 200, "width": 430, "height": 70}},
        "left": {"role": "chart", "frame": {"x": 50, "y": 280, "width": 430, "height": 600}},
        "right head": {"role": "subtitle", "frame": {"x": 520, "y": 200, "width": 430, "height": 70}},
        "right": {"role": "body", "frame": {"x": 520, "y": 280, "width": 430, "height": 600}}
      }},
      "Stacked": {"placeholders": {
        "top head": {"role": "subtitle", "frame": {"x": 50, "y": 190, "width": 900, "height": 60}},
        "top": {"role": "body", "frame": {"x": 50, "y": 250, "width": 900, "height": 250}},
        "bottom head": {"role": "subtitle", "frame": {"x": 50, "y": 520, "width": 900, "height": 60}},
        "bottom": {"role": "body", "frame": {"x": 50, "y": 580, "width": 900, "height": 250}}
      }},
      "Sourced": {"placeholders": {
        "chart": {"role": "chart", "frame": {"x": 50, "y": 200, "width": 430, "height": 640}},
        "source": {"role": "caption", "frame": {"x": 50, "y": 850, "width": 430, "height": 50}, "style": {"size": 10}}
      }},
      "Chart": {"placeholders": {
        "chart": {"role": "chart", "frame": {"x": 50, "y": 200, "width": 430, "height": 700}}
      }},
      "Fixed chart": {"placeholders": {
        "chart": {"role": "chart", "frame": {"x": 50, "y": 200, "width": 430, "height": 700}}
      }},
      "Short": {"placeholders": {
        "body": {"role": "body", "frame": {"x": 50, "y": 200, "width": 900, "height": 200}, "style": {"size": 14}}
      }},
      "High": {"placeholders": {
        "body": {"role": "body", "frame": {"x": 50, "y": 200, "width": 900, "height": 200}, "style": {"size": 14}}
      }},
      "Tall": {"placeholders": {
        "body": {"role": "body", "frame": {"x": 50, "y": 200, "width": 900, "height": 700}, "style": {"size": 12}}
      }},
      "Strip": {"placeholders": {
        "body": {"role": "body", "frame": {"x": 50, "y": 200, "width": 900, "height": 80}, "style": {"size": 24}}
      }},
      "Big": {"placeholders": {
        "body": {"role": "body", "frame": {"x": 50, "y": 200, "width": 900, "height": 400}, "style": {"size": 40}}
      }}
    }
  },
  "slides": [
    {"layout": "Compare", "shapes": [
      {"place": {"placeholder": {"name": "left head"}}, "content": {"text": [{"text": "Went well"}]}},
      {"place": {"placeholder": {"name": "left"}}, "content": {"text": [{"text": "Sales rose"}]}},
      {"place": {"placeholder": {"name": "right head"}}, "content": {"text": [{"text": "Went badly"}]}},
      {"place": {"placeholder": {"name": "right"}}, "content": {"text": [{"text": "Costs rose"}]}}
    ]},
    {"layout": "Columns", "shapes": [
      {"place": {"placeholder": {"name": "left"}}, "content": {"text": [{"text": "First"}]}},
      {"place": {"placeholder": {"name": "right"}}, "content": {"text": [{"text": "Second"}]}}
    ]},
    {"layout": "Chart and text", "shapes": [
      {"place": {"placeholder": {"name": "left head"}}, "content": {"text": [{"text": "Visits"}]}},
      {"place": {"placeholder": {"name": "left"}}, "content": {"chart": {"kind": "bar", "categories": ["a"], "series": [{"name": "s", "values": [1]}]}}},
      {"place": {"placeholder": {"name": "right head"}}, "content": {"text": [{"text": "Plans"}]}},
      {"place": {"placeholder": {"name": "right"}}, "content": {"text": [{"text": "More search ads"}]}}
    ]},
    {"layout": "Stacked", "shapes": [
      {"place": {"placeholder": {"name": "top head"}}, "content": {"text": [{"text": "Before"}]}},
      {"place": {"placeholder": {"name": "top"}}, "content": {"text": [{"text": "Slow pages"}]}},
      {"place": {"placeholder": {"name": "bottom head"}}, "content": {"text": [{"text": "After"}]}},
      {"place": {"placeholder": {"name": "bottom"}}, "content": {"text": [{"text": "Fast pages"}]}}
    ]},
    {"layout": "Sourced", "shapes": [
      {"place": {"placeholder": {"name": "chart"}}, "content": {"chart": {"kind": "bar", "categories": ["a"], "series": [{"name": "s", "values": [1]}]}}},
      {"place": {"placeholder": {"name": "source"}}, "content": {"text": [{"text": "Source: site logs"}]}}
    ]},
    {"layout": "Short", "shapes": [
      {"place": {"placeholder": {"name": "body"}}, "content": {"text": [{"text": "Visits rose in every region this month, and most of the rise came from the holiday campaign.\nVisits rose in every region this month, and most of the rise came from the holiday campaign.\nVisits rose in every region this month, and most of the rise came from the holiday campaign.\nVisits rose in every region this month, and most of the rise came from the holiday campaign.\nVisits rose in every region this month, and most of the rise came from the holiday campaign.\nVisits rose in every region this month, and most of the rise came from the holiday campaign.\nVisits rose in every region this month, and most of the rise came from the holiday campaign.\nVisits rose in every region this month, and most of the rise came from the holiday campaign."}]}}
    ]},
    {"layout": "High", "shapes": [
      {"place": {"placeholder": {"name": "body"}}, "content": {"text": [{"text": "Visits rose in every region this month, and most of the rise came from the holiday campaign.\nVisits rose in every region this month, and most of the rise came from the holiday campaign.\nVisits rose in every region this month, and most of the rise came from the holiday campaign.\nVisits rose in every region this month, and most of the rise came from the holiday campaign.\nVisits rose in every region this month, and most of the rise came from the holiday campaign.\nVisits rose in every region this month, and most of the rise came from the holiday campaign.\nVisits rose in every region this month, and most of the rise came from the holiday campaign.\nVisits rose in every region this month, and most of the rise came from the holiday campaign."}]}}
    ]},
    {"layout": "Chart", "shapes": [
      {"place": {"placeholder": {"name": "chart"}}, "content": {"chart": {"kind": "bar", "categories": ["a"], "series": [{"name": "s", "values": [1]}]}}},
      {"place": {"loose": {"role": "body", "frame": {"x": 300, "y": 220, "width": 170, "height": 60}}}, "content": {"text": [{"text": "Record month"}]}}
    ]},
    {"layout": "Chart", "shapes": [
      {"place": {"placeholder": {"name": "chart"}}, "content": {"chart": {"kind": "bar", "categories": ["a"], "series": [{"name": "s", "values": [1]}]}}},
      {"place": {"loose": {"role": "body", "frame": {"x": 400, "y": 220, "width": 160, "height": 60}}}, "content": {"text": [{"text": "Half on"}]}},
      {"place": {"loose": {"role": "body", "frame": {"x": 401, "y": 820, "width": 160, "height": 60}}}, "content": {"text": [{"text": "Mostly off"}]}}
    ]},
    {"layout": "Fixed chart", "shapes": [
      {"place": {"placeholder": {"name": "chart"}}, "content": {"chart": {"kind": "bar", "categories": ["a"], "series": [{"name": "s", "values": [1]}]}}},
      {"place": {"loose": {"role": "body", "frame": {"x": 300, "y": 220, "width": 170, "height": 60}}}, "content": {"text": [{"text": "Record month"}]}}
    ]},
    {"layout": "Tall", "shapes": [
      {"place": {"placeholder": {"name": "body"}}, "content": {"text": [{"text": "a\nb\nc\nd\ne\nf\ng\nh\ni"}]}}
    ]},
    {"layout": "Strip", "shapes": [
      {"place": {"placeholder": {"name": "body"}}, "content": {"text": [{"text": "a\nb\nc"}]}}
    ]},
    {"layout": "Big", "shapes": [
      {"place": {"placeholder": {"name": "body"}}, "content": {"text": [{"text": "a\nb\nc\nd\ne\nf"}]}}
    ]}
  ]
}
