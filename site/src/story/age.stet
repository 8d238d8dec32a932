// Rows 9 to 12.
import ../choices { Chapter, Choice, Need, Way }

pub const soldiers = Chapter {
  age: 48,
  occasion: :soldiers,
  prompt: "Soldiers came for the boys, for a war that none of us could find on a map. The smith’s son, Ruben, was fifteen.",
  choices: [
    Choice {
      title: "Hide the boy",
      opening: "He came at night. I never asked him why.",
      needs: [
        Need("a hiding place", [
          Way(:house, "* had one loose board beneath the rug,"),
          Way(:loom, "I stood him in the dark behind *,"),
          Way(:orchard, "* hid him high among its leaves,"),
        ]),
        Need("a good story", [
          Way(:herbs, "My * gave us all a fearsome rash,"),
          Way(:aram, "And * chose that hour to move his bees,"),
          Way(:haggling, "My * bored the sergeant half to death,"),
          Way(:sona, "And * swore he’d drowned, and howled for him,"),
        ]),
      ],
      closing: "And Ruben held his breath, and they went by.",
      gifts: [:ruben],
    },
    Choice {
      title: "Buy him back",
      opening: "I followed to the fort, and stood my ground.",
      needs: [
        Need("a ransom", [
          Way(:silver, "I poured * on the captain’s desk,", is_spent: true),
          Way(:bracelet, "I worked * off my thickened wrist,", is_spent: true),
          Way(:flock, "I drove * in through the barracks gate,", is_spent: true),
          Way(:orchard, "I signed away *, tree by tree,", is_spent: true),
        ]),
        Need("a hearing", [
          Way(:reading, "My * found a clause about the young,"),
          Way(:davit, "And * knew the captain, and his debts,"),
          Way(:lute, "* played what his mother used to play,"),
        ]),
      ],
      closing: "And Ruben walked home with me, safe and sound.",
      gifts: [:ruben],
    },
    Choice {
      title: "Wait it out in the hills",
      opening: "I lived on roots, and learned them, every one.",
      closing: "I still can’t pass the smith, who had a son.",
      gifts: [:herbs],
    },
  ],
}

pub const factory = Chapter {
  age: 56,
  occasion: :factory,
  prompt: "Then carpets came by the cartload from a factory, all alike, and cheaper than my wool.",
  choices: [
    Choice {
      title: "Gather the weavers",
      opening: "I said, we starve apart or eat as one.",
      needs: [
        Need("a place to meet", [
          Way(:house, "* held twenty women and their tea,"),
          Way(:orchard, "* was our parliament and roof,"),
          Way(:silver, "* bought the ruined bathhouse back,", is_spent: true),
        ]),
        Need("an ally", [
          Way(:leyla, "And * kept the minutes and the peace,"),
          Way(:sona, "And * shouted down the middlemen,"),
          Way(:ruben, "And * drove our carpets to the train,"),
        ]),
      ],
      closing: "The weavers set the price, and it was done.",
      gifts: [:weavers],
    },
    Choice {
      title: "Find a blue of my own",
      opening: "I went in search of what no wheel could do.",
      needs: [
        Need("a secret", [
          Way(:dyeing, "My * kept one vat alive a year,"),
          Way(:herbs, "My * knew a weed that bleeds the sky,"),
        ]),
        Need("the best wool", [
          Way(:flock, "* gave wool that drank it to the root,"),
          Way(:idris, "And * saved me all his softest fleece,"),
          Way(:davit, "And * sent for fleece from past the snows,"),
          Way(:silver, "* went on fleece, and I went thin,", is_spent: true),
        ]),
      ],
      closing: "And now they use my name to mean that blue.",
      gifts: [:blue],
    },
    Choice {
      title: "Mend the old rugs",
      opening: "I darned the rugs that long-dead hands had made,",
      closing: "And kept a book of patterns, lest they fade.",
      gifts: [:book],
    },
  ],
}

pub const dimming = Chapter {
  age: 66,
  occasion: :dimming,
  prompt: "A mist came over my eyes, and did not lift. One morning I could not tell the madder from the walnut.",
  choices: [
    Choice {
      title: "Go to the surgeon",
      opening: "There was a man who cut the mist away.",
      needs: [
        Need("his fee", [
          Way(:weavers, "* passed a slipper round for me,"),
          Way(:blue, "One rug dyed with * was all he asked,"),
          Way(:silver, "* I had hoarded paid his knife,", is_spent: true),
          Way(:bracelet, "*, kept so long, bought back my eyes,", is_spent: true),
        ]),
        Need("an arm to lean on", [
          Way(:sona, "And * scolded me the whole way there,"),
          Way(:aram, "And * told me all that we went past,"),
          Way(:ruben, "And * carried me up forty stairs,"),
          Way(:emin, "And * shut the shop to take my arm,"),
        ]),
      ],
      closing: "And through my spectacles I saw the day.",
      gifts: [:spectacles],
    },
    Choice {
      title: "Teach a child by song",
      opening: "A neighbor’s girl hung round my door all spring.",
      needs: [
        Need("patterns to pass on", [
          Way(:book, "I laid * open in her lap,"),
          Way(:knotting, "My * was still there, in the dark,"),
        ]),
        Need("a tune to count by", [
          Way(:lute, "* kept count: two red, a white, two red,"),
          Way(:weavers, "* taught her all their counting songs,"),
          Way(:leyla, "And * made up rhymes to count the rows,"),
        ]),
      ],
      closing: "And Lale weaves whatever I can sing.",
      gifts: [:lale],
    },
    Choice {
      title: "Learn to see by hand",
      opening: "Red wool is rough, I found, and blue is sleek.",
      closing: "My fingers had their eyes within a week.",
      gifts: [:touch],
    },
  ],
}

pub const last_carpet = Chapter {
  age: 80,
  occasion: :last_carpet,
  prompt: "And now there is wool for one more carpet, and you are looking at it. What shall I do with it?",
  choices: [
    Choice {
      title: "Hand it down",
      opening: "A carpet is a letter, slowly sent.",
      needs: [
        Need("a way to finish it", [
          Way(:spectacles, "* will see me to the fringe,"),
          Way(:touch, "My * knows the way out to the fringe,"),
          Way(:weavers, "* come by turns to tie the fringe,"),
        ]),
        Need("an heir", [
          Way(:sona, "And * will complain, and keep it close,"),
          Way(:lale, "And * will improve on it, I hope,"),
          Way(:emin, "And * will not sell it, though he could,"),
          Way(:ruben, "And * has a floor, and little ones,"),
        ]),
      ],
      closing: "And someone, some day, may see what I meant.",
    },
    Choice {
      title: "Spread it for a feast",
      opening: "Let it be stained. I did not weave for show.",
      needs: [
        Need("a place to lay it", [
          Way(:orchard, "* will drop its petals in the rice,"),
          Way(:house, "* will have its doors off for the day,"),
          Way(:flock, "* can move along and share the grass,"),
        ]),
        Need("someone who remembers", [
          Way(:aram, "And * will fall asleep against my arm,"),
          Way(:leyla, "And * will insist I’ve told it wrong,"),
          Way(:idris, "And * will bring cheese and not say much,"),
          Way(:lale, "And * knows by heart each tale I tell,"),
        ]),
      ],
      closing: "And I will be the last of all to go.",
    },
    Choice {
      title: "Leave it for a stranger",
      opening: "I’ll leave it on the loom, the door ajar,",
      closing: "For you, who stopped to hear, whoever you are.",
    },
  ],
}
