// Lou cooked the buffet, and is keeping an eye on it from inside a lobster.
import ./lines { Lie, Part, Question, answer }

pub const part = Part {
  questions: [
    Question {
      words: "You’ve been staring at my buffet since you came in. Any allergies?",
      lie: Lie { words: "I ate before I came, thanks.", contradicts: :buffet },
      answers: [
        answer(
          "None. I take my salmon whole, head first.",
          [:raw_salmon],
          "Nose to tail! Finally, somebody gets it.",
        ),
        answer(
          "None. Your buffet is the reason I came.",
          [:buffet],
          "Say that louder, and near the host.",
        ),
        answer(
          "None, but I do fast for five months a year.",
          [:fasting],
          "For a part? You people terrify me.",
        ),
      ],
    },
    Question {
      words: "Go on, then. What’s the secret ingredient in my cake?",
      lie: Lie { words: "I couldn’t possibly tell.", contradicts: :nose },
      answers: [
        answer(
          "Clover honey. I smelled it three miles away, and I’ll do anything for it.",
          [:nose, :honey],
          "It IS clover. Who sent you?",
        ),
        answer(
          "Not berries. I eat 30,000 on a good day, so I’d know.",
          [:berries],
          "Is that a cleanse? It sounds like a cleanse.",
        ),
        answer(
          "I’m no expert. I’ve never even used a fork.",
          [:no_fork],
          "With those paws on, I wouldn’t try.",
        ),
      ],
    },
    Question {
      words: "Who taught you to eat like you mean it?",
      lie: Lie { words: "I took a course in Lyon.", contradicts: :no_fork },
      answers: [
        answer(
          "My mother, until she left me up a tree.",
          [:left_in_tree],
          "Mine left me in a walk-in fridge. It makes you who you are.",
        ),
        answer(
          "It’s the family trade. We fish at the falls.",
          [:fishing],
          "The falls? Can you do me forty pounds by Friday?",
        ),
        answer(
          "The bees. You learn to be quick inside a hive.",
          [:beehives],
          "Farm to face. I like it.",
        ),
      ],
    },
  ],
  small_talk: "Eat something, would you? Nobody here eats. It breaks my heart.",
  laugh: "And I’m a real lobster. Stay away from the butter, pal.",
  scream: "That’s a bear. That’s a bear, and I am DRESSED AS SEAFOOD.",
  acceptance: "A real bear has been eyeing my cooking. That’s better than a star. Come by the kitchen door any night.",
}
