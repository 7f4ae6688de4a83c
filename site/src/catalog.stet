// The first batches. Most were picked from the foundry's work, for the traps that they hold.
import ./mold { Mold }

pub data Order { title: Text, motto: Text, molds: List<Mold> }

pub const catalog: List<Order> = [
  Order {
    title: "First day",
    motto: "Nobody said that they have to travel upright.",
    molds: [
      Mold { kind: :dumpling, height: 1900, width: 2650, bend: 6, lean: 10 },
      Mold { kind: :pear, height: 2250, width: 1380, bend: -22, lean: -12 },
      Mold { kind: :teardrop, height: 1600, width: 900, bend: 42, lean: 20 },
    ],
  },
  Order {
    title: "The obvious pairing",
    motto: "Look at everyone before you fill the largest hollow.",
    molds: [
      Mold { kind: :pear, height: 2390, width: 1864, bend: 24, lean: 18 },
      Mold { kind: :dumpling, height: 1754, width: 2228, bend: -6, lean: -17 },
      Mold { kind: :pear, height: 1985, width: 1508, bend: 22, lean: 7 },
      Mold { kind: :teardrop, height: 2190, width: 1160, bend: -27, lean: -7 },
    ],
  },
  Order {
    title: "Three deep",
    motto: "A nest can go inside another doll, contents and all.",
    molds: [
      Mold { kind: :bean, height: 3021, width: 1450, bend: 116, lean: 9 },
      Mold { kind: :dumpling, height: 2105, width: 1873, bend: 11, lean: 17 },
      Mold { kind: :peanut, height: 2537, width: 1243, bend: 39, lean: 14 },
      Mold { kind: :teardrop, height: 1892, width: 1135, bend: -34, lean: -21 },
      Mold { kind: :pear, height: 1328, width: 863, bend: -44, lean: -20 },
      Mold { kind: :bean, height: 1562, width: 609, bend: 120, lean: 19 },
    ],
  },
  Order {
    title: "Head over heels",
    motto: "A doll who bends the wrong way may do better upside down.",
    molds: [
      Mold { kind: :dumpling, height: 1966, width: 2319, bend: 19, lean: 16 },
      Mold { kind: :peanut, height: 3079, width: 1447, bend: 30, lean: 8 },
      Mold { kind: :teardrop, height: 2562, width: 1614, bend: -12, lean: -11 },
      Mold { kind: :peanut, height: 2155, width: 1012, bend: -65, lean: -18 },
      Mold { kind: :bean, height: 2263, width: 814, bend: 102, lean: 13 },
      Mold { kind: :pear, height: 1580, width: 1153, bend: 23, lean: 19 },
    ],
  },
  Order {
    title: "Full of beans",
    motto: "Smaller isn't enough, if she's too long or too bent.",
    molds: [
      Mold { kind: :bean, height: 3133, width: 1347, bend: -92, lean: -16 },
      Mold { kind: :dumpling, height: 1743, width: 2353, bend: 0, lean: -14 },
      Mold { kind: :bean, height: 2911, width: 1106, bend: 103, lean: 8 },
      Mold { kind: :bean, height: 2134, width: 960, bend: 88, lean: 15 },
      Mold { kind: :bean, height: 1575, width: 740, bend: -118, lean: -4 },
      Mold { kind: :dumpling, height: 840, width: 1024, bend: -2, lean: -7 },
      Mold { kind: :peanut, height: 951, width: 590, bend: 48, lean: 8 },
      Mold { kind: :teardrop, height: 807, width: 532, bend: -17, lean: -16 },
    ],
  },
  Order {
    title: "Odd couples",
    motto: "Start with whoever has the fewest places to go.",
    molds: [
      Mold { kind: :pear, height: 2807, width: 1656, bend: 22, lean: 13 },
      Mold { kind: :dumpling, height: 1813, width: 2302, bend: -5, lean: -22 },
      Mold { kind: :teardrop, height: 2966, width: 1631, bend: -12, lean: -11 },
      Mold { kind: :peanut, height: 2804, width: 1514, bend: -53, lean: -20 },
      Mold { kind: :pear, height: 1834, width: 1449, bend: 42, lean: 14 },
      Mold { kind: :teardrop, height: 2088, width: 1336, bend: 10, lean: 6 },
      Mold { kind: :bean, height: 2477, width: 842, bend: -85, lean: -13 },
      Mold { kind: :peanut, height: 2123, width: 997, bend: 67, lean: 21 },
    ],
  },
  Order {
    title: "The night shift",
    motto: "Somebody left the molds too near the stove.",
    molds: [
      Mold { kind: :bean, height: 3875, width: 1317, bend: 75, lean: 4 },
      Mold { kind: :peanut, height: 2664, width: 1625, bend: -29, lean: -6 },
      Mold { kind: :dumpling, height: 1798, width: 2139, bend: 18, lean: 22 },
      Mold { kind: :bean, height: 3130, width: 1095, bend: -82, lean: -12 },
      Mold { kind: :peanut, height: 2020, width: 1232, bend: -48, lean: -18 },
      Mold { kind: :bean, height: 2354, width: 871, bend: -73, lean: -7 },
      Mold { kind: :bean, height: 2155, width: 905, bend: -78, lean: -4 },
      Mold { kind: :teardrop, height: 1535, width: 813, bend: -47, lean: -13 },
      Mold { kind: :peanut, height: 1393, width: 724, bend: -39, lean: -10 },
    ],
  },
  Order {
    title: "The export order",
    motto: "A round dozen, and not one of them round.",
    molds: [
      Mold { kind: :dumpling, height: 2444, width: 2077, bend: 15, lean: 11 },
      Mold { kind: :bean, height: 3233, width: 1390, bend: 90, lean: 12 },
      Mold { kind: :pear, height: 2811, width: 1771, bend: -37, lean: -14 },
      Mold { kind: :teardrop, height: 2938, width: 1675, bend: 50, lean: 4 },
      Mold { kind: :dumpling, height: 1782, width: 2192, bend: -7, lean: -17 },
      Mold { kind: :teardrop, height: 2142, width: 1457, bend: 26, lean: 12 },
      Mold { kind: :bean, height: 2377, width: 1022, bend: 79, lean: 21 },
      Mold { kind: :bean, height: 2546, width: 865, bend: -116, lean: -7 },
      Mold { kind: :peanut, height: 1995, width: 1037, bend: 63, lean: 18 },
      Mold { kind: :teardrop, height: 1601, width: 1184, bend: -26, lean: -13 },
      Mold { kind: :peanut, height: 1459, width: 875, bend: 56, lean: 6 },
      Mold { kind: :bean, height: 1436, width: 675, bend: 94, lean: 13 },
    ],
  },
]
