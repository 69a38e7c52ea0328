// Pruitt runs the neighborhood watch, and has brought his clipboard.
import ./lines { Lie, Part, Question, answer }

pub const part = Part {
  questions: [
    Question {
      words: "I don’t have you on my list. Where do you reside?",
      lie: Lie { words: "Number 14. The one with the gazebo.", contradicts: :cave },
      answers: [
        answer(
          "Just up the hill.",
          [:up_the_hill],
          "Up the hill. Then you owe us four years of dues.",
        ),
        answer(
          "Wherever the helicopter leaves me, I walk home.",
          [:helicopter],
          "A helicopter. So you’re one of those Hollywood people.",
        ),
        answer("A cave. One room, stone throughout.", [:cave], "I don’t recall approving a cave."),
      ],
    },
    Question {
      words: "And the purpose of your visit this evening?",
      lie: Lie { words: "I’m a friend of the host.", contradicts: :buffet },
      answers: [
        answer(
          "I’m about to fast for five months, and I smelled the salmon from three miles off.",
          [:fasting, :nose],
          "Five months! I respect a regimen.",
        ),
        answer(
          "I came for the buffet.",
          [:buffet],
          "That’s the first honest answer I’ve had all night.",
        ),
        answer(
          "It makes a change from outside, where photographers hide in the bushes.",
          [:photographers],
          "In the bushes? Those are association bushes.",
        ),
      ],
    },
    Question {
      words: "Someone has been at the trash cans. Where were you on Tuesday?",
      lie: Lie { words: "At home, doing a jigsaw.", contradicts: :trash },
      answers: [
        answer(
          "Could we talk about berries? On a good day I eat 30,000.",
          [:berries],
          "An actor’s diet, I suppose. My niece does one with celery.",
        ),
        answer(
          "That sort of question usually goes to my agent, Denise.",
          [:agent],
          "You have people. I see. I’ll be in touch with Denise.",
        ),
        answer(
          "At the trash cans. Afterward I sat in somebody’s hot tub.",
          [:trash, :hot_tubs],
          "Very droll. I am writing down that you were droll.",
        ),
      ],
    },
    Question {
      words: "Finally, do you have any form of identification?",
      lie: Lie { words: "It’s in my other pants.", contradicts: :never_off },
      answers: [
        answer(
          "I have a tag in my ear. It says 47.",
          [:ear_tag],
          "Numbered and laminated. If only everyone took the trouble.",
        ),
        answer(
          "People say I look just like my mother.",
          [:mothers_looks],
          "I expect I know her. Is she on Alder Street?",
        ),
        answer(
          "I’m on a poster, and I was in a film.",
          [:poster, :film],
          "I knew I’d seen that face somewhere official.",
        ),
      ],
    },
  ],
  small_talk: "That concludes the interview. Enjoy yourself, within reason.",
  laugh: "A real bear. And I’m a real vampire. Ha. That was a laugh.",
  scream: "Bear! BEAR! This is not a drill! I have always wanted to say that!",
  acceptance: "I’ve checked the bylaws. There’s nothing against it. Welcome to the neighborhood.",
}
