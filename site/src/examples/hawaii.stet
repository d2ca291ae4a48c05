// The Hawaiian islands, which rise over one hot spot and are carried to the northwest. Ages are in
// tenths of a million years. Maui and Molokaʻi were one island until the sea covered their saddle,
// which is sketched here as a parting.
import ../rules/lands { Land }
import ./tracks { track }

pub const landmasses: List<Land> = [
  Land {
    name: "Nihoa",
    color: 8,
    emerged: 65,
    sank: 25,
    drift: track([(25, 200, 190, 0), (65, 700, 580, 0)]),
    coast: [(-23, -23), (3, -30), (27, -17), (33, 5), (15, 23), (-12, 25), (-33, 12), (-36, -7)],
  },
  Land {
    name: "Kauaʻi",
    color: 3,
    emerged: 51,
    drift: track([(0, 150, 150, 0), (51, 804, 659, 0)]),
    coast: [
      (-10, -36), (26, -36), (48, -21), (40, 2), (38, 24), (16, 41), (-14, 34), (-44, 17),
      (-52, 2), (-38, -21),
    ],
  },
  Land {
    name: "Oʻahu",
    color: 0,
    emerged: 37,
    drift: track([(0, 375, 290, 0), (37, 850, 659, 0)]),
    coast: [
      (0, -51), (26, -17), (40, 11), (52, 4), (66, 34), (36, 45), (6, 32), (-26, 36), (-44, 4),
      (-60, -24), (-26, -26),
    ],
  },
  Land {
    name: "Molokaʻi",
    color: 7,
    emerged: 20,
    drift: track([(0, 535, 385, 0), (20, 792, 584, 0)]),
    coast: [(-48, -21), (-2, -13), (8, -21), (18, -11), (60, -6), (32, 19), (-12, 11), (-60, 11)],
  },
  Land {
    name: "Maui",
    color: 1,
    emerged: 15,
    drift: track([(0, 665, 470, 0), (3, 686, 465, 0), (15, 828, 582, 0)]),
    coast: [
      (-54, -49), (-30, -21), (6, -32), (46, -4), (70, 11), (52, 32), (6, 47), (-22, 43),
      (-28, 2), (-42, 4), (-70, -13), (-72, -32),
    ],
  },
  Land {
    name: "Hawaiʻi",
    color: 4,
    emerged: 6,
    drift: track([(0, 835, 650, 0), (6, 867, 675, 0)]),
    coast: [
      (-59, -116), (-13, -92), (46, -66), (68, -43), (70, -23), (113, 14), (78, 47), (33, 59),
      (-3, 81), (-30, 118), (-65, 90), (-64, 43), (-91, -23), (-54, -66), (-65, -101),
    ],
  },
]
