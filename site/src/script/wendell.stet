// Wendell has a podcast about the unexplained. He has come as a lighthouse.
import ./lines { Lie, Part, Question, answer }

pub const part = Part {
  questions: [
    Question {
      words: "I’m recording, is that okay? Ever see anything strange in the woods?",
      lie: Lie { words: "I’m not really an outdoors person.", contradicts: :woods },
      answers: [
        answer(
          "Photographers. They hide in the bushes.",
          [:photographers],
          "They’re watching you too? Listeners, they’re watching him too.",
        ),
        answer(
          "The stars are a bit strange. I like to look at them.",
          [:stars],
          "That’s what they want you to look at.",
        ),
        answer(
          "There’s something in my cave, but I think it’s bats.",
          [:cave],
          "It’s never bats, my friend.",
        ),
      ],
    },
    Question {
      words: "Have you ever lost time? Woken up somewhere you can’t explain?",
      lie: Lie { words: "No, never.", contradicts: :helicopter },
      answers: [
        answer(
          "I lose November to March every year.",
          [:hibernation],
          "Every YEAR? I’m going to need a second episode.",
        ),
        answer(
          "Twice it was a helicopter, and once I woke with a tag in my ear.",
          [:helicopter, :ear_tag],
          "An implant. A craft. Oh, this is the best night of my life.",
        ),
        answer(
          "I’ve dozed off in other people’s hot tubs.",
          [:hot_tubs],
          "Okay. That’s less of a mystery.",
        ),
      ],
    },
    Question {
      words: "Something howls on that hill at night. What’s your theory?",
      lie: Lie { words: "Probably the wind.", contradicts: :roar },
      answers: [
        answer(
          "That’s me. It’s more of a roar. I mean it as hello.",
          [:roar],
          "Taking credit for it. Classic viral marketing.",
        ),
        answer(
          "I live up the hill, and it has never bothered me.",
          [:up_the_hill],
          "That’s exactly what the last guy said.",
        ),
        answer(
          "An Englishman whispered about it in a film. I was in that film.",
          [:film],
          "There’s FOOTAGE? Is it blurry? Please say it’s blurry.",
        ),
      ],
    },
  ],
  small_talk: "Just say anything. I need some room tone.",
  laugh: "A bear. Right. That’s what they always say it was.",
  scream: "It’s just a bear. It’s a normal, explainable BEAR! RUN!",
  acceptance: "Eleven years I’ve looked for something real out there, and it came to a party. I’m turning off the recorder.",
}
