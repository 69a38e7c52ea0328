// Imani is a vet who has come as Goldilocks. She’s trying hard to be off duty.
import ./lines { Lie, Part, Question, answer }

pub const part = Part {
  questions: [
    Question {
      words: "I’m off duty, but those claws are anatomically perfect. Resin?",
      lie: Lie { words: "Yes, resin.", contradicts: :claws },
      answers: [
        answer("I got them from my mother.", [:mothers_looks], "Heirloom claws. That’s a new one."),
        answer(
          "They’re my claws. Four inches. They open most cars.",
          [:claws],
          "Ha. They would, too, if they were... ha.",
        ),
        answer(
          "The photographers seem to like them.",
          [:photographers],
          "I bet. Your prop department did its homework.",
        ),
      ],
    },
    Question {
      words: "As Goldilocks, I have to ask. How’s your bed?",
      lie: Lie { words: "Memory foam. Just right.", contradicts: :cave },
      answers: [
        answer(
          "Too hard, in places. It’s the floor of a cave.",
          [:cave],
          "I’ll cross you off my list, then.",
        ),
        answer(
          "Too cold some nights, so I borrow people’s hot tubs.",
          [:hot_tubs],
          "Breaking in and trying the furniture? That’s my whole act.",
        ),
        answer(
          "Just right for staying in from November to March.",
          [:hibernation],
          "You even got the dates right. Nobody gets the dates right.",
        ),
      ],
    },
    Question {
      words: "Sorry, habit. When was your last checkup?",
      lie: Lie { words: "In June. My cholesterol’s a bit high.", contradicts: :ear_tag },
      answers: [
        answer(
          "My agent arranges all that. There’s usually a helicopter.",
          [:agent, :helicopter],
          "And I can’t get my patients into a cat carrier.",
        ),
        answer(
          "I slept through it, and woke up with this tag in my ear.",
          [:ear_tag],
          "That’s the real state typeface. Where did you get that?",
        ),
        answer(
          "I’m only nine years old, like my coat, and I bathe in the river. I feel fine.",
          [:nine_years, :river_bath],
          "Nine. Is that each, or added together?",
        ),
      ],
    },
  ],
  small_talk: "I’m not looking at your gums. I’m at a party. I’m not looking.",
  laugh: "Sure you are. And I really break into cottages.",
  scream: "Ursus arctos. Adult male. Indoors. Everybody stay VERY CALM.",
  acceptance: "Forty beats a minute. I think I knew. All my life I’ve wanted to ask one of you how you feel.",
}
