// Gary has also come as a bear. His suit cost nineteen dollars.
import ./lines { Lie, Part, Question, answer }

pub const part = Part {
  questions: [
    Question {
      words: "Oh no. Another bear. Where’d you get yours?",
      lie: Lie { words: "Same place as you, I think.", contradicts: :own_fur },
      answers: [
        answer(
          "It’s taken nine years, and I never take it off.",
          [:nine_years, :never_off],
          "Mine came in a bag. It said “Forest Dog.”",
        ),
        answer("The fur just grew.", [:own_fur], "Yeah, these projects get away from you."),
        answer("From my mother.", [:mothers_looks], "Mine still buys my shirts."),
      ],
    },
    Question {
      words: "So what do you do, when you’re not a bear?",
      lie: Lie { words: "Accounts receivable.", contradicts: :unpaid },
      answers: [
        answer(
          "I’m always a real bear. In summer I fish at the falls.",
          [:real_bear, :fishing],
          "Ha! Dave fishes. You sound a lot like Dave.",
        ),
        answer(
          "I’m always like this. I’ve never been paid for it.",
          [:unpaid],
          "An internship, huh? Rough.",
        ),
        answer(
          "There’s no such time. I do get into beehives.",
          [:beehives],
          "Is that like crypto?",
        ),
      ],
    },
    Question {
      words: "Nobody’s talked to me all night. Any tips, bear to bear?",
      lie: Lie { words: "Just be confident. People love me.", contradicts: :lonely },
      answers: [
        answer(
          "People back away from me too. I don’t think it’s the ears.",
          [:lonely],
          "Thanks, man. That actually helps.",
        ),
        answer(
          "Don’t pretend. I never do.",
          [:no_pretending],
          "Wow. Did you get that from a class?",
        ),
        answer(
          "I stand up, eight feet tall, and sway. If that fails, I roar.",
          [:swaying, :roar],
          "Rawr. No. I heard it. I’ll work on it.",
        ),
      ],
    },
  ],
  small_talk: "We should get a picture later. People won’t know who’s who.",
  laugh: "Ha, same! Grr! Real bears, the two of us!",
  scream: "You’re a real one. Oh no. Oh no, and I’m dressed as your WIFE.",
  acceptance: "You’re real, and you let me stand here in this. That’s the nicest thing anyone’s done.",
}
