{
  "title": "A nine-tailed fox pounces",
  "width": 900,
  "height": 560,
  "background": "#1d2148",
  "frames": 40,
  "fps": 30,
  "bones": [
    {"name": "night", "layer": -9, "shapes": [
      {"path": "M720 105a46 46 0 1 0 92 0a46 46 0 1 0-92 0Z", "fill": "#f7ebc3"},
      {"path": "M70 60h0M190 110h0M310 40h0M450 75h0M560 30h0M850 230h0M40 210h0M860 40h0", "stroke": "#cfd6ff", "stroke_width": 4},
      {"path": "M0 450Q150 370 330 440T640 425T900 420V560H0Z", "fill": "#303c6c"},
      {"path": "M0 494H900V560H0Z", "fill": "#46568c"}
    ]},
    {"name": "body", "at": [500, 392], "layer": 2, "solids": [{"at": [-56, -2], "to": [56, -2], "radius": 40}], "shapes": [
      {"path": "M-98-4C-98-44-50-48-5-38C25-34 45-48 62-72L104-48C108-10 92 38 48 40C10 42-14 28-46 34C-80 40-98 22-98-4Z", "fill": "#ee7b30"},
      {"path": "M104-48C110-12 94 36 56 39L64 24L52 24L66 6L56 4L72-16L68-44Z", "fill": "#fff3df"}
    ]},
    {"name": "head", "parent": "body", "at": [80, -58], "layer": 6, "solids": [{"at": [6, -16], "radius": 34}], "shapes": [
      {"path": "M-30-12C-30-52 26-62 44-30C52-18 70-16 86-12C82 8 48 20 14 20L-22 18L-14 8L-38 4Z", "fill": "#ee7b30"},
      {"path": "M-22 18L-14 8L-38 4C-10-14 14-8 30-4C50-2 70-6 85-9C78 8 48 22 14 22Z", "fill": "#fff3df"},
      {"path": "M78-16Q92-17 90-9Q86-1 80-5Z", "fill": "#3a1d22"},
      {"path": "M20-22Q29-33 38-21", "stroke": "#3a1d22", "stroke_width": 3.5},
      {"path": "M42 5Q56 10 68 3", "stroke": "#3a1d22"}
    ]},
    {"name": "collar", "parent": "body", "layer": 5, "shapes": [
      {"path": "M46-54Q70-28 106-36L103-18Q62-8 38-42Z", "fill": "#3fc1b0"}
    ]},
    {"name": "far hind", "parent": "body", "at": [-50, 12], "layer": 1, "shapes": [
      {"path": "M-27-8C-26-38 24-38 25-4C24 16 12 32 7 46Q0 54-7 46C-12 30-28 16-27-8Z", "fill": "#c4561d"}
    ]},
    {"name": "far hind paw", "parent": "far hind", "at": [0, 44], "layer": 1, "shapes": [
      {"path": "M-7 0Q0-9 7 0L5 34Q18 35 17 44L-2 44Q-7 44-6 36Z", "fill": "#3a1d22"}
    ]},
    {"name": "far fore", "parent": "body", "at": [62, 14], "layer": 1, "shapes": [
      {"path": "M-15-10C-14-28 15-28 15-8C14 12 9 30 7 46Q0 54-7 46C-9 30-15 10-15-10Z", "fill": "#c4561d"}
    ]},
    {"name": "far fore paw", "parent": "far fore", "at": [0, 44], "layer": 1, "shapes": [
      {"path": "M-7 0Q0-9 7 0L5 34Q18 35 17 44L-2 44Q-7 44-6 36Z", "fill": "#3a1d22"}
    ]},
    {"name": "hind", "parent": "body", "at": [-66, 14], "layer": 3, "shapes": [
      {"path": "M-27-8C-26-38 24-38 25-4C24 16 12 32 7 46Q0 54-7 46C-12 30-28 16-27-8Z", "fill": "#ee7b30"}
    ]},
    {"name": "hind paw", "parent": "hind", "at": [0, 44], "layer": 3, "shapes": [
      {"path": "M-7 0Q0-9 7 0L5 34Q18 35 17 44L-2 44Q-7 44-6 36Z", "fill": "#3a1d22"}
    ]},
    {"name": "fore", "parent": "body", "at": [44, 14], "layer": 3, "shapes": [
      {"path": "M-15-10C-14-28 15-28 15-8C14 12 9 30 7 46Q0 54-7 46C-9 30-15 10-15-10Z", "fill": "#ee7b30"}
    ]},
    {"name": "fore paw", "parent": "fore", "at": [0, 44], "layer": 3, "shapes": [
      {"path": "M-7 0Q0-9 7 0L5 34Q18 35 17 44L-2 44Q-7 44-6 36Z", "fill": "#3a1d22"}
    ]}
  ],
  "chains": [
    {"name": "tail 1", "parent": "body", "at": [-86, -16], "length": 225, "bends": [158.0, -6, 0, 8, 12, 14, 14],
     "stiffness": 0.54, "drag": 7, "widths": [8, 14, 30, 46, 42, 0], "layer": -2, "fill": "#d8601f", "stroke": "#8c3414", "tip_fill": "#fff3df"},
    {"name": "tail 2", "parent": "body", "at": [-86, -16], "length": 250, "bends": [172.5, -6, 0, 8, 12, 14, 14],
     "stiffness": 0.5, "drag": 7, "widths": [8, 14, 30, 46, 42, 0], "layer": -1, "fill": "#f59540", "stroke": "#8c3414", "tip_fill": "#fff3df"},
    {"name": "tail 3", "parent": "body", "at": [-86, -16], "length": 235, "bends": [187.0, -9, -6, 3, 10, 14, 16],
     "stiffness": 0.53, "drag": 7, "widths": [8, 14, 30, 46, 42, 0], "layer": -2, "fill": "#d8601f", "stroke": "#8c3414", "tip_fill": "#fff3df"},
    {"name": "tail 4", "parent": "body", "at": [-86, -16], "length": 265, "bends": [201.5, -9, -6, 3, 10, 14, 16],
     "stiffness": 0.49, "drag": 7, "widths": [8, 14, 30, 46, 42, 0], "layer": -1, "fill": "#f59540", "stroke": "#8c3414", "tip_fill": "#fff3df"},
    {"name": "tail 5", "parent": "body", "at": [-86, -16], "length": 245, "bends": [216.0, -9, -6, 3, 10, 14, 16],
     "stiffness": 0.52, "drag": 7, "widths": [8, 14, 30, 46, 42, 0], "layer": -2, "fill": "#d8601f", "stroke": "#8c3414", "tip_fill": "#fff3df"},
    {"name": "tail 6", "parent": "body", "at": [-86, -16], "length": 265, "bends": [230.5, -9, -6, 3, 10, 14, 16],
     "stiffness": 0.49, "drag": 7, "widths": [8, 14, 30, 46, 42, 0], "layer": -1, "fill": "#f59540", "stroke": "#8c3414", "tip_fill": "#fff3df"},
    {"name": "tail 7", "parent": "body", "at": [-86, -16], "length": 235, "bends": [245.0, -9, -6, 3, 10, 14, 16],
     "stiffness": 0.53, "drag": 7, "widths": [8, 14, 30, 46, 42, 0], "layer": -2, "fill": "#d8601f", "stroke": "#8c3414", "tip_fill": "#fff3df"},
    {"name": "tail 8", "parent": "body", "at": [-86, -16], "length": 245, "bends": [259.5, -9, -6, 3, 10, 14, 16],
     "stiffness": 0.5, "drag": 7, "widths": [8, 14, 30, 46, 42, 0], "layer": -1, "fill": "#f59540", "stroke": "#8c3414", "tip_fill": "#fff3df"},
    {"name": "tail 9", "parent": "body", "at": [-86, -16], "length": 215, "bends": [274.0, -9, -6, 3, 10, 14, 16],
     "stiffness": 0.54, "drag": 7, "widths": [8, 14, 30, 46, 42, 0], "layer": -2, "fill": "#d8601f", "stroke": "#8c3414", "tip_fill": "#fff3df"},
    {"name": "far ear", "parent": "head", "at": [16, -36], "length": 58, "bends": [-82, 0, 0],
     "stiffness": 0.5, "widths": [30, 26, 0], "slides": false, "layer": 4, "fill": "#c4561d", "tip_fill": "#3a1d22"},
    {"name": "ear", "parent": "head", "at": [-8, -30], "length": 68, "bends": [-108, 0, 0],
     "stiffness": 0.47, "widths": [36, 32, 0], "slides": false, "layer": 7, "fill": "#ee7b30", "tip_fill": "#3a1d22"},
    {"name": "scarf", "parent": "body", "at": [46, -48], "length": 150, "bends": [195, 0, 0, 0, 0, 0, 0, 0],
     "stiffness": 0.2, "drag": 8, "gravity": 900, "wind": [-300, 0], "widths": [12, 17, 22], "layer": 4, "fill": "#3fc1b0", "stroke": "#1f7f7c"}
  ],
  "keys": [
    {"frame": 0, "bones": {
      "body": {"x": 0, "y": 2, "angle": 0}, "head": {"angle": 0},
      "hind": {"angle": 12}, "hind paw": {"angle": -18}, "fore": {"angle": -4}, "fore paw": {"angle": 6},
      "far hind": {"angle": 4}, "far hind paw": {"angle": -13}, "far fore": {"angle": 4}, "far fore paw": {"angle": 1}
    }},
    {"frame": 7, "bones": {
      "body": {"x": -16, "y": 24, "angle": 2}, "head": {"angle": 8},
      "hind": {"angle": 48}, "hind paw": {"angle": -84}, "fore": {"angle": 42}, "fore paw": {"angle": -86},
      "far hind": {"angle": 40}, "far hind paw": {"angle": -79}, "far fore": {"angle": 50}, "far fore paw": {"angle": -91}
    }},
    {"frame": 12, "bones": {
      "body": {"x": 4, "y": -28, "angle": -17}, "head": {"angle": 4},
      "hind": {"angle": 44}, "hind paw": {"angle": 0}, "fore": {"angle": -46}, "fore paw": {"angle": 92},
      "far hind": {"angle": 36}, "far hind paw": {"angle": 5}, "far fore": {"angle": -38}, "far fore paw": {"angle": 87}
    }},
    {"frame": 19, "bones": {
      "body": {"x": 30, "y": -112, "angle": -2}, "head": {"angle": -8},
      "hind": {"angle": 62}, "hind paw": {"angle": 22}, "fore": {"angle": -66}, "fore paw": {"angle": 40},
      "far hind": {"angle": 54}, "far hind paw": {"angle": 27}, "far fore": {"angle": -58}, "far fore paw": {"angle": 35}
    }},
    {"frame": 26, "bones": {
      "body": {"x": 24, "y": -22, "angle": 14}, "head": {"angle": -14},
      "hind": {"angle": -18}, "hind paw": {"angle": 50}, "fore": {"angle": -28}, "fore paw": {"angle": 4},
      "far hind": {"angle": -26}, "far hind paw": {"angle": 55}, "far fore": {"angle": -20}, "far fore paw": {"angle": -1}
    }},
    {"frame": 30, "bones": {
      "body": {"x": 12, "y": 20, "angle": 3}, "head": {"angle": 8},
      "hind": {"angle": 42}, "hind paw": {"angle": -76}, "fore": {"angle": 36}, "fore paw": {"angle": -74},
      "far hind": {"angle": 34}, "far hind paw": {"angle": -71}, "far fore": {"angle": 44}, "far fore paw": {"angle": -79}
    }},
    {"frame": 40, "bones": {
      "body": {"x": 0, "y": 2, "angle": 0}, "head": {"angle": 0},
      "hind": {"angle": 12}, "hind paw": {"angle": -18}, "fore": {"angle": -4}, "fore paw": {"angle": 6},
      "far hind": {"angle": 4}, "far hind paw": {"angle": -13}, "far fore": {"angle": 4}, "far fore paw": {"angle": 1}
    }}
  ]
}
