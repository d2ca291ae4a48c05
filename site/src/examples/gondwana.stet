// The breakup of Gondwana, seen from below the South Pole, with Antarctica held still. It's a
// sketch: the smaller lands are drawn too large, and the dates are round figures.
import ../rules/lands { Land }
import ./tracks { track }

pub const landmasses: List<Land> = [
  Land {
    name: "South America",
    color: 0,
    drift: track([
      (0, 208, 383, -64), (32, 270, 365, -58), (90, 346, 316, -24), (105, 407, 306, -2),
      (132, 400, 330, -2),
    ]),
    coast: [
      (-49, -115), (-25, -110), (-8, -110), (12, -92), (33, -88), (41, -67), (53, -63), (77, -53),
      (98, -43), (99, -27), (84, -12), (79, 8), (70, 24), (55, 28), (41, 37), (39, 49), (20, 70),
      (7, 70), (11, 80), (-3, 88), (-9, 96), (-16, 96), (-16, 112), (-22, 117), (-17, 124),
      (-24, 137), (-14, 151), (-22, 155), (-36, 146), (-43, 123), (-42, 102), (-44, 82),
      (-39, 61), (-38, 29), (-39, 7), (-62, -10), (-74, -29), (-85, -44), (-81, -55), (-84, -61),
      (-73, -78), (-72, -98), (-61, -111),
    ],
  },
  Land {
    name: "Africa",
    color: 1,
    drift: track([(0, 561, 178, 6), (105, 528, 298, 43), (132, 516, 325, 43)]),
    coast: [
      (-82, -139), (-69, -136), (-48, -141), (-27, -141), (-27, -128), (-11, -122), (4, -114),
      (12, -123), (39, -117), (52, -117), (65, -90), (78, -66), (99, -42), (107, -36), (130, -43),
      (121, -14), (99, 7), (84, 28), (89, 51), (89, 69), (65, 89), (66, 105), (55, 113),
      (51, 125), (32, 143), (7, 147), (0, 140), (-7, 120), (-15, 96), (-25, 76), (-17, 52),
      (-23, 32), (-36, 12), (-34, -8), (-48, -9), (-56, -18), (-80, -12), (-102, -11),
      (-123, -26), (-136, -44), (-137, -57), (-131, -69), (-133, -82), (-115, -106), (-100, -117),
      (-94, -129),
    ],
  },
  Land {
    name: "Antarctica",
    color: 2,
    drift: track([(0, 500, 525, 0)]),
    coast: [
      (0, -90), (19, -88), (36, -81), (53, -79), (58, -72), (78, -70), (88, -62), (90, -44),
      (93, -34), (80, -28), (94, -20), (105, -7), (105, 13), (107, 25), (99, 34), (98, 44),
      (89, 52), (80, 72), (61, 83), (44, 85), (26, 84), (14, 82), (19, 65), (11, 53), (-4, 49),
      (-22, 52), (-38, 53), (-55, 43), (-65, 26), (-65, 15), (-79, 14), (-76, -5), (-77, -19),
      (-87, -28), (-97, -41), (-118, -65), (-95, -55), (-83, -45), (-62, -35), (-46, -32),
      (-33, -42), (-28, -61), (-17, -81),
    ],
  },
  Land {
    name: "Australia",
    color: 3,
    drift: track([(0, 735, 611, 114), (38, 637, 587, 104), (85, 612, 617, 118)]),
    coast: [
      (35, -63), (43, -47), (50, -27), (64, -11), (72, 3), (71, 18), (60, 38), (53, 52), (42, 57),
      (45, 66), (40, 76), (34, 65), (31, 54), (21, 50), (15, 40), (13, 30), (6, 37), (-1, 26),
      (-14, 24), (-30, 28), (-37, 35), (-49, 36), (-57, 42), (-66, 40), (-65, 28), (-77, 6),
      (-78, -11), (-65, -19), (-51, -25), (-45, -38), (-31, -50), (-19, -46), (-12, -57),
      (11, -58), (6, -46), (26, -35),
    ],
  },
  Land {
    name: "India",
    color: 4,
    drift: track([
      (0, 856, 294, 51), (80, 720, 427, 129), (90, 658, 427, 125), (122, 608, 472, 117),
    ]),
    coast: [
      (-42, -22), (-30, -39), (-14, -55), (7, -42), (34, -35), (49, -29), (45, -14), (32, -11),
      (26, -3), (9, 13), (5, 25), (3, 37), (-6, 46), (-16, 29), (-22, 12), (-25, -9), (-33, -8),
    ],
  },
  Land {
    name: "Madagascar",
    color: 5,
    drift: track([(0, 707, 301, 43), (80, 654, 376, 106), (90, 654, 390, 86), (122, 599, 436, 78)]),
    coast: [
      (14, -38), (19, -19), (15, -16), (12, 0), (2, 32), (-8, 35), (-16, 22), (-16, 14), (-12, 4),
      (-12, -14), (2, -20), (7, -29),
    ],
  },
  Land {
    name: "New Guinea",
    color: 6,
    emerged: 25,
    drift: track([(0, 812, 677, 120), (1, 794, 668, 120), (8, 778, 662, 119), (25, 768, 668, 118)]),
    coast: [
      (-50, -22), (-36, -24), (-30, -11), (-15, -20), (0, -14), (18, -7), (33, 3), (31, 9),
      (47, 25), (34, 23), (17, 11), (9, 19), (-14, 14), (-16, 0), (-38, -7), (-45, -15),
    ],
  },
  Land {
    name: "New Zealand",
    color: 7,
    drift: track([(0, 512, 720, 152), (60, 484, 675, 117), (82, 516, 641, 117)]),
    coast: [
      (2, -60), (23, -41), (31, -29), (44, -30), (35, -14), (21, 6), (10, 13), (3, 27), (-7, 31),
      (-16, 51), (-28, 55), (-40, 47), (-30, 28), (-12, 15), (-2, -4), (12, -4), (8, -16),
      (14, -29),
    ],
  },
  Land {
    name: "New Caledonia",
    color: 8,
    emerged: 37,
    drift: track([(0, 640, 757, 165), (37, 580, 765, 175)]),
    coast: [(-25, -23), (-8, -15), (11, 0), (26, 15), (19, 24), (-3, 12), (-20, -5)],
  },
]
