// Rows 5 to 8.
import ../choices { Chapter, Choice, Need, Way }

pub const winter = Chapter {
  age: 24,
  occasion: :winter,
  prompt: "Then came the winter that we still count from. There was fever in the village, and snow to the eaves.",
  choices: [
    Choice {
      title: "Nurse the sick",
      opening: "I went from bed to bed and door to door.",
      needs: [
        Need("a remedy", [
          Way(:herbs, "My * told me willow bark and thyme,"),
          Way(:anush, "* knew which dye root cools the blood,"),
          Way(:reading, "My * found a cure in the priest’s book,"),
        ]),
      ],
      closing: "A widow left me her house, from roof to floor.",
      gifts: [:house],
    },
    Choice {
      title: "Go after the lost sheep",
      opening: "The sheep were lost, and Idris with them too.",
      needs: [
        Need("a way through the snow", [
          Way(:pathfinding, "My * could read the buried road,"),
          Way(:mare, "* broke through the drifts up to her chest,"),
          Way(:aram, "My * went ahead and held the rope,"),
        ]),
      ],
      closing: "He gave me every second lamb and ewe.",
      gifts: [:idris, :flock],
    },
    Choice {
      title: "Knot by the lamp",
      opening: "I barred the door and knotted, night on night,",
      closing: "And by the thaw my rows were fine and tight.",
      gifts: [:knotting],
    },
  ],
}

pub const crossroads = Chapter {
  age: 29,
  occasion: :crossroads,
  prompt: "In one week a baby was left at the well, a shop fell empty, and the pilgrims came through. I could answer only one.",
  choices: [
    Choice {
      title: "Take in the baby",
      opening: "I picked her up, and could not put her down.",
      needs: [
        Need("a way to keep her", [
          Way(:house, "* had one warm corner for a crib,"),
          Way(:flock, "* gave milk enough for one mouth more,"),
          Way(:orchard, "* kept us both in fruit and fire,"),
          Way(:silver, "* went on milk and little shoes,", is_spent: true),
        ]),
        Need("another pair of arms", [
          Way(:aram, "And * walked the floor with her at night,"),
          Way(:nana, "And * rocked her with one ancient foot,"),
          Way(:leyla, "And * came each morning with the bread,"),
          Way(:idris, "And * bore her, bundled like a lamb,"),
        ]),
      ],
      closing: "My Sona, loudest child in all the town.",
      gifts: [:sona],
    },
    Choice {
      title: "Open a workshop",
      opening: "I hung my name above the empty shop.",
      needs: [
        Need("a start", [
          Way(:loom, "* stood in the window, in the sun,"),
          Way(:silver, "* bought the beams and the first wool,", is_spent: true),
          Way(:bracelet, "I pawned * for a winter’s rent,", is_spent: true),
        ]),
        Need("a craft", [
          Way(:knotting, "My * made the passers-by slow down,"),
          Way(:dyeing, "My * lit the street from end to end,"),
        ]),
      ],
      closing: "And Emin came to sweep, and did not stop.",
      gifts: [:emin],
    },
    Choice {
      title: "Walk with the pilgrims",
      opening: "I walked to see the shrine, four hundred miles,",
      closing: "Forgot to pray, and copied all the tiles.",
      gifts: [:pathfinding, :book],
    },
  ],
}

pub const merchant = Chapter {
  age: 35,
  occasion: :merchant,
  prompt: "A merchant came from the coast, with his scales. He said that the world would pay for what our valley made.",
  choices: [
    Choice {
      title: "Weave the great carpet",
      opening: "He wanted one as wide as a king’s hall.",
      needs: [
        Need("a design", [
          Way(:book, "* fell open at a star,"),
          Way(:nana, "Blind * told the pattern from her bed,"),
          Way(:anush, "* laid colors out along the floor,"),
        ]),
        Need("good hands", [
          Way(:emin, "And * matched me knot for knot three years,"),
          Way(:knotting, "My * filled it, three years, row by row,"),
          Way(:leyla, "And * sat beside me for three years,"),
        ]),
      ],
      closing: "He paid in silver, and I kept it all.",
      gifts: [:silver],
    },
    Choice {
      title: "Trade at the sea myself",
      opening: "I thought, why should he have the half of it?",
      needs: [
        Need("a road", [
          Way(:davit, "So * took me down the old salt road,"),
          Way(:mare, "*, gone white, went with me to the sea,"),
          Way(:pathfinding, "My * went straight down to the sea,"),
        ]),
        Need("something to sell", [
          Way(:flock, "* had given forty fleeces’ worth,"),
          Way(:orchard, "* sent its quinces, packed in straw,"),
          Way(:dyeing, "My * made the foreign captains stare,"),
          Way(:loom, "* had made me seven saddlebags,"),
        ]),
      ],
      closing: "I brought home silver till the stitching split.",
      gifts: [:silver],
    },
    Choice {
      title: "Weave for the neighbors",
      opening: "I wove for feet I knew, and let him be,",
      closing: "And Leyla came each dusk to drink my tea.",
      gifts: [:leyla],
    },
  ],
}

pub const flood = Chapter {
  age: 41,
  occasion: :flood,
  prompt: "One night in spring the river stood up and walked into the village. It took the bridge with it when it left.",
  choices: [
    Choice {
      title: "Lead them to high ground",
      opening: "I heard it first, a long way up the glen.",
      needs: [
        Need("a way to wake them", [
          Way(:singing, "My * voice rang down the sleeping street,"),
          Way(:flock, "* went bawling down the sleeping street,"),
          Way(:sona, "Loud * woke the living and the dead,"),
          Way(:emin, "And * beat the pans from door to door,"),
        ]),
        Need("a way up", [
          Way(:pathfinding, "My * found footing in the dark,"),
          Way(:idris, "And * knew a goat track to the ridge,"),
          Way(:aram, "And * led us up among his hives,"),
        ]),
      ],
      closing: "My house was first, when they could build again.",
      gifts: [:house],
    },
    Choice {
      title: "Rebuild the bridge",
      opening: "The elders said, it’s fate. I said, it’ll mend.",
      needs: [
        Need("the price of it", [
          Way(:silver, "* went to raise the single arch,", is_spent: true),
          Way(:flock, "I sold * to raise the single arch,", is_spent: true),
          Way(:bracelet, "I gave *, and shamed the rest to give,", is_spent: true),
        ]),
        Need("a hold on the masons", [
          Way(:haggling, "My * made the master mason weep,"),
          Way(:reading, "My * caught the cheating in their bill,"),
          Way(:leyla, "And * knew the master mason’s wife,"),
        ]),
      ],
      closing: "And Davit drove his salt across, my friend.",
      gifts: [:davit],
    },
    Choice {
      title: "Dig out and begin again",
      opening: "I pulled two drowned beams from the silt and sand,",
      closing: "And built a loom of them with my own hand.",
      gifts: [:loom],
    },
  ],
}
