// Odile has directed everyone, and sees the theater in everything.
import ./lines { Lie, Part, Question, answer }

pub const part = Part {
  questions: [
    Question {
      words: "Darling, you simply ARE a bear. What have I seen you in?",
      lie: Lie { words: "Oh, nothing. I’m in insurance.", contradicts: :unpaid },
      answers: [
        answer(
          "There’s a poster of me. It has one word on it, in capitals.",
          [:poster],
          "One word! That’s how you know you’ve arrived.",
        ),
        answer(
          "A film, for eleven seconds. I did my own stunt.",
          [:film],
          "Eleven seconds, and I’m sure you stole the picture.",
        ),
        answer(
          "Your trash, possibly. I do this street on Tuesdays.",
          [:trash],
          "Ah. Well. We all have a day job, darling.",
        ),
      ],
    },
    Question {
      words: "And how does one prepare for a role like this?",
      lie: Lie { words: "I watched a few videos this afternoon.", contradicts: :woods },
      answers: [
        answer(
          "I spent years in the woods, and I never take this off.",
          [:woods, :never_off],
          "Years! And Olivier made such a fuss about a false nose.",
        ),
        answer(
          "I gain 200 pounds every fall. It helps that I’ll do anything for honey.",
          [:bulking_up, :honey],
          "The body as an instrument! A tuba, in your case.",
        ),
        answer(
          "I don’t, really. I sit and look at the stars.",
          [:stars],
          "So do I, darling. Half of them owe me money.",
        ),
      ],
    },
    Question {
      words: "There’s a wound in this performance. Who hurt you?",
      lie: Lie { words: "Nobody. I had a very ordinary childhood.", contradicts: :left_in_tree },
      answers: [
        answer(
          "Outdoors, everyone I meet backs away slowly.",
          [:lonely],
          "That’s called presence. One can’t teach it.",
        ),
        answer(
          "The bees. In fairness, I had broken into their hive.",
          [:beehives],
          "The bees. Yes. We have all had our bees.",
        ),
        answer(
          "My mother sent me up a tree and left. I went to bed from November to March.",
          [:left_in_tree, :hibernation],
          "Oh, it’s Chekhov. It’s pure Chekhov.",
        ),
      ],
    },
    Question {
      words: "Now, just for me, drop the act. Who’s really in there?",
      lie: Lie { words: "You got me. I’m Kevin, from Dayton.", contradicts: :real_bear },
      answers: [
        answer(
          "There’s only me. The fur grows out of me. I never pretend.",
          [:own_fur, :no_pretending],
          "“There’s only me.” I have waited fifty years to hear an actor say it.",
        ),
        answer("Just someone from up the hill.", [:up_the_hill], "Oh. A local. How nice for you."),
        answer(
          "Someone with a loud roar and a very patient agent.",
          [:roar, :agent],
          "Aren’t we all, darling. Aren’t we all.",
        ),
      ],
    },
  ],
  small_talk: "No more questions. I only want to watch you stand there.",
  laugh: "“I am a real bear.” Oh, the conviction! Say it again, but smaller.",
  scream: "That is not a performance. Nobody is that good. NOBODY IS THAT GOOD.",
  acceptance: "So it was all true. Darling, it’s still the best thing I’ve seen in years.",
}
