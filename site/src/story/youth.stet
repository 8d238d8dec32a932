// Rows 1 to 4.
import ../choices { Chapter, Choice, Need, Way }

pub const summer = Chapter {
  age: 7,
  occasion: :summer,
  prompt: "The summer I was seven, the grown folk were all at the hay, and no one asked me where I went.",
  choices: [
    Choice {
      title: "Sit at Nana’s loom",
      opening: "I crept in under Nana’s arm to see,",
      closing: "And knot by knot she gave her hands to me.",
      gifts: [:nana, :knotting],
    },
    Choice {
      title: "Follow the goats",
      opening: "I followed Idris and his goats all day,",
      closing: "Till there was not a hill could hide the way.",
      gifts: [:idris, :pathfinding],
    },
    Choice {
      title: "Listen at the school",
      opening: "Beneath the schoolroom sill I used to wait,",
      closing: "And Leyla passed me letters on her slate.",
      gifts: [:leyla, :reading],
    },
  ],
}

pub const fair = Chapter {
  age: 11,
  occasion: :fair,
  prompt: "The wool sold well, for once. At the autumn fair my father said that I could choose one thing.",
  choices: [
    Choice {
      title: "Choose the gray foal",
      opening: "I chose a foal, all knees and thistledown,",
      closing: "Who grew to be the surest mare in town.",
      gifts: [:mare],
    },
    Choice {
      title: "Bargain for a bracelet",
      opening: "The smith asked ten. I sighed, and walked, and then",
      closing: "I wore his bracelet home for half of ten.",
      gifts: [:bracelet, :haggling],
    },
    Choice {
      title: "Ask for the cracked lute",
      opening: "I took a lute with one string and a crack,",
      closing: "And sang to it until the thing sang back.",
      gifts: [:lute, :singing],
    },
  ],
}

pub const trade = Chapter {
  age: 15,
  occasion: :trade,
  prompt: "There were six of us at the table, and bread for five. It was time that I was of some use.",
  choices: [
    Choice {
      title: "Learn from the dyer",
      opening: "Anush the dyer wanted no one new.",
      needs: [
        Need("a way to win her over", [
          Way(:knotting, "She saw my *, and she stood aside,"),
          Way(:reading, "My * woke her mother’s recipes,"),
          Way(:bracelet, "I left * lying on her step,", is_spent: true),
        ]),
      ],
      closing: "And seven years my arms were red and blue.",
      gifts: [:anush, :dyeing],
    },
    Choice {
      title: "Join the salt caravan",
      opening: "When Davit’s camels came, I begged to go.",
      needs: [
        Need("a place in the line", [
          Way(:mare, "I brought *, and she could bear a load,"),
          Way(:pathfinding, "My * would save them half a day,"),
          Way(:singing, "My * kept the weary beasts in step,"),
        ]),
      ],
      closing: "And so I learned to buy when salt is low.",
      gifts: [:davit, :haggling],
    },
    Choice {
      title: "Stay and nurse Mother",
      opening: "I steeped my mother’s thyme, and swept her room.",
      closing: "She left me what she knew, and left her loom.",
      gifts: [:herbs, :loom],
    },
  ],
}

pub const matchmaker = Chapter {
  age: 19,
  occasion: :matchmaker,
  prompt: "The matchmaker came with sweets from a rich widower. I had until the new moon to think of something better.",
  choices: [
    Choice {
      title: "Marry the beekeeper",
      opening: "I wanted Aram, who had only bees.",
      needs: [
        Need("a go-between", [
          Way(:nana, "So * had a word with Father’s pride,"),
          Way(:leyla, "So * bore our notes inside her sleeve,"),
          Way(:davit, "So * talked my father round by dawn,"),
          Way(:anush, "So * came and glared at all my aunts,"),
        ]),
        Need("a dowry", [
          Way(:loom, "* was all the dowry that I had,"),
          Way(:bracelet, "I sold * for the wedding bread,", is_spent: true),
          Way(:mare, "I sold *, and could not watch her go,", is_spent: true),
        ]),
      ],
      closing: "And we were wed beneath the walnut trees.",
      gifts: [:aram],
    },
    Choice {
      title: "Run away to the city",
      opening: "I left the sweets, and left the latch undone.",
      needs: [
        Need("a way over the pass", [
          Way(:mare, "* climbed through the dark and never slipped,"),
          Way(:idris, "Good * led me over in the dark,"),
          Way(:davit, "Old * hid me in among the salt,"),
        ]),
        Need("a living", [
          Way(:singing, "My * filled a bowl in every square,"),
          Way(:reading, "My * earned a stool outside the court,"),
          Way(:dyeing, "My * found me work along the quays,"),
          Way(:haggling, "My * turned one coin to two, to ten,"),
        ]),
      ],
      closing: "And I came home with silver, owing none.",
      gifts: [:silver],
    },
    Choice {
      title: "Say no, and plant trees",
      opening: "I told them no. They gave me the stone field,",
      closing: "And I set quinces there, and made it yield.",
      gifts: [:orchard],
    },
  ],
}
