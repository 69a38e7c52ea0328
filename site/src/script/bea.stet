// Bea makes costumes for a living, and can’t find your seams.
import ./lines { Lie, Part, Question, answer }

pub const part = Part {
  questions: [
    Question {
      words: "I can’t find a single seam. Who made this?",
      lie: Lie { words: "It’s a rental.", contradicts: :own_fur },
      answers: [
        answer(
          "My mother, originally. She looked just the same.",
          [:mothers_looks],
          "A family pattern! Oh, that’s so sweet.",
        ),
        answer("I grew the fur myself.", [:own_fur], "“Grew” it. I feel that way about my quilts."),
        answer(
          "It’s been coming along for nine years now.",
          [:nine_years],
          "Nine years on one piece! I could cry.",
        ),
      ],
    },
    Question {
      words: "How on earth do you clean it?",
      lie: Lie { words: "Dry clean only.", contradicts: :river_bath },
      answers: [
        answer(
          "I never take it off. It picks up a lot, over years in the woods.",
          [:never_off, :woods],
          "So that’s real moss! I was going to ask who did your moss.",
        ),
        answer(
          "I walk into the river and shake.",
          [:river_bath],
          "Cold rinse, air dry. Very sensible.",
        ),
        answer(
          "I scratch it against a tree until the loose bits come off.",
          [:scratching],
          "Distressing by hand! Or by back, I suppose.",
        ),
      ],
    },
    Question {
      words: "The padding moves so naturally. What’s it stuffed with?",
      lie: Lie { words: "Foam, mostly.", contradicts: :bulking_up },
      answers: [
        answer("Salmon. I put them in whole.", [:raw_salmon], "Is that a brand? I’ll look it up."),
        answer(
          "Anything from a buffet. That’s why I came.",
          [:buffet],
          "Ha! Mine too, after the cheese.",
        ),
        answer(
          "Me. I gain 200 pounds every fall, and then I fast for five months.",
          [:bulking_up, :fasting],
          "You altered yourself to fit the costume. That’s the dream client.",
        ),
      ],
    },
    Question {
      words: "Where do you store it in the off season?",
      lie: Lie { words: "In a box, in the attic.", contradicts: :never_off },
      answers: [
        answer(
          "In a cave, from November to March. I sleep in it.",
          [:cave, :hibernation],
          "Cool and dark. Museums do the same.",
        ),
        answer(
          "Up the hill, at my place.",
          [:up_the_hill],
          "Oh, you’re local! Do you need any hemming?",
        ),
        answer(
          "It goes where I go. It’s been on a helicopter twice, even with four inches of claws.",
          [:helicopter, :claws],
          "It tours! Of course it tours.",
        ),
      ],
    },
  ],
  small_talk: "Don’t mind me. I’m just going to keep looking for the zipper.",
  laugh: "Of course you are! And the jaw even moves when you say it!",
  scream: "There’s no zipper. There’s no zipper. THERE IS NO ZIPPER.",
  acceptance: "No wonder I couldn’t find the seams. You’re perfect as you are.",
}
