Your fur grows out of you. There is no zipper, and nobody else is inside.
  In short: You grow your own fur.
  Odile 4: Now, just for me, drop the act. Who’s really in there?
    1. There’s only me. The fur grows out of me. I never pretend.
  Bea 1: I can’t find a single seam. Who made this?
    2. I grew the fur myself.
  A lie to Bea 1: It’s a rental.
    Instead: My mother, originally. She looked just the same.
    Instead: It’s been coming along for nine years now.
  Gary 1: Oh no. Another bear. Where’d you get yours?
    2. The fur just grew.
  A lie to Gary 1: Same place as you, I think.
    Instead: It’s taken nine years, and I never take it off.
    Instead: From my mother.

You are nine years old, and your coat has been coming along for all nine.
  In short: You have had that coat for nine years.
  Bea 1: I can’t find a single seam. Who made this?
    3. It’s been coming along for nine years now.
  Gary 1: Oh no. Another bear. Where’d you get yours?
    1. It’s taken nine years, and I never take it off.
  Imani 3: Sorry, habit. When was your last checkup?
    3. I’m only nine years old, like my coat, and I bathe in the river. I feel fine.

You have never taken your coat off, not even to sleep.
  In short: You never take it off.
  Odile 2: And how does one prepare for a role like this?
    1. I spent years in the woods, and I never take this off.
  A lie to Pruitt 4: It’s in my other pants.
    Instead: I have a tag in my ear. It says 47.
    Instead: People say I look just like my mother.
    Instead: I’m on a poster, and I was in a film.
  Bea 2: How on earth do you clean it?
    1. I never take it off. It picks up a lot, over years in the woods.
  A lie to Bea 4: In a box, in the attic.
    Instead: In a cave, from November to March. I sleep in it.
    Instead: Up the hill, at my place.
    Instead: It goes where I go. It’s been on a helicopter twice, even with four inches of claws.
  Gary 1: Oh no. Another bear. Where’d you get yours?
    1. It’s taken nine years, and I never take it off.

Your mother looked just like this, and so did hers.
  In short: You got the look from your mother.
  Pruitt 4: Finally, do you have any form of identification?
    2. People say I look just like my mother.
  Bea 1: I can’t find a single seam. Who made this?
    1. My mother, originally. She looked just the same.
  Gary 1: Oh no. Another bear. Where’d you get yours?
    3. From my mother.
  Imani 1: I’m off duty, but those claws are anatomically perfect. Resin?
    1. I got them from my mother.

You wash in the river, coat and all, and shake yourself dry.
  In short: You bathe in the river.
  Bea 2: How on earth do you clean it?
    2. I walk into the river and shake.
  A lie to Bea 2: Dry clean only.
    Instead: I never take it off. It picks up a lot, over years in the woods.
    Instead: I scratch it against a tree until the loose bits come off.
  Imani 3: Sorry, habit. When was your last checkup?
    3. I’m only nine years old, like my coat, and I bathe in the river. I feel fine.

Your claws are four inches long. They open logs, coolers and most cars.
  In short: You have four-inch claws.
  Bea 4: Where do you store it in the off season?
    3. It goes where I go. It’s been on a helicopter twice, even with four inches of claws.
  Imani 1: I’m off duty, but those claws are anatomically perfect. Resin?
    2. They’re my claws. Four inches. They open most cars.
  A lie to Imani 1: Yes, resin.
    Instead: I got them from my mother.
    Instead: The photographers seem to like them.

Every fall you put on 200 pounds, on purpose.
  In short: You gain 200 pounds every fall.
  Odile 2: And how does one prepare for a role like this?
    2. I gain 200 pounds every fall. It helps that I’ll do anything for honey.
  Bea 3: The padding moves so naturally. What’s it stuffed with?
    3. Me. I gain 200 pounds every fall, and then I fast for five months.
  A lie to Bea 3: Foam, mostly.
    Instead: Salmon. I put them in whole.
    Instead: Anything from a buffet. That’s why I came.

You once woke from a sudden nap with a yellow tag in your ear. It says 47.
  In short: You wear a tag in your ear.
  Pruitt 4: Finally, do you have any form of identification?
    1. I have a tag in my ear. It says 47.
  Imani 3: Sorry, habit. When was your last checkup?
    2. I slept through it, and woke up with this tag in my ear.
  A lie to Imani 3: In June. My cholesterol’s a bit high.
    Instead: My agent arranges all that. There’s usually a helicopter.
    Instead: I’m only nine years old, like my coat, and I bathe in the river. I feel fine.
  Wendell 2: Have you ever lost time? Woken up somewhere you can’t explain?
    2. Twice it was a helicopter, and once I woke with a tag in my ear.

You were in a nature film for eleven seconds, falling off a log. An Englishman whispered about it.
  In short: You were in a film.
  Odile 1: Darling, you simply ARE a bear. What have I seen you in?
    2. A film, for eleven seconds. I did my own stunt.
  Pruitt 4: Finally, do you have any form of identification?
    3. I’m on a poster, and I was in a film.
  Wendell 3: Something howls on that hill at night. What’s your theory?
    3. An Englishman whispered about it in a film. I was in that film.

Photographers hide in bushes and wait all day for you.
  In short: You are followed by photographers.
  Pruitt 2: And the purpose of your visit this evening?
    3. It makes a change from outside, where photographers hide in the bushes.
  Imani 1: I’m off duty, but those claws are anatomically perfect. Resin?
    3. The photographers seem to like them.
  Wendell 1: I’m recording, is that okay? Ever see anything strange in the woods?
    1. Photographers. They hide in the bushes.

A state wildlife agent follows your career closely. Her name is Denise.
  In short: You have an agent.
  Odile 4: Now, just for me, drop the act. Who’s really in there?
    3. Someone with a loud roar and a very patient agent.
  Pruitt 3: Someone has been at the trash cans. Where were you on Tuesday?
    2. That sort of question usually goes to my agent, Denise.
  Imani 3: Sorry, habit. When was your last checkup?
    1. My agent arranges all that. There’s usually a helicopter.

Your picture is on a poster at the trailhead, under the word CAUTION.
  In short: You are on a poster.
  Odile 1: Darling, you simply ARE a bear. What have I seen you in?
    1. There’s a poster of me. It has one word on it, in capitals.
  Pruitt 4: Finally, do you have any form of identification?
    3. I’m on a poster, and I was in a film.

Each summer you stand in the falls and catch fish. It’s the family trade.
  In short: You fish at the falls.
  Gary 2: So what do you do, when you’re not a bear?
    1. I’m always a real bear. In summer I fish at the falls.
  Lou 3: Who taught you to eat like you mean it?
    2. It’s the family trade. We fish at the falls.

On Tuesdays you go through every trash can on this street.
  In short: You do the trash on Tuesdays.
  Odile 1: Darling, you simply ARE a bear. What have I seen you in?
    3. Your trash, possibly. I do this street on Tuesdays.
  Pruitt 3: Someone has been at the trash cans. Where were you on Tuesday?
    3. At the trash cans. Afterward I sat in somebody’s hot tub.
  A lie to Pruitt 3: At home, doing a jigsaw.
    Instead: Could we talk about berries? On a good day I eat 30,000.
    Instead: That sort of question usually goes to my agent, Denise.

You have never had an employer, and you have never been paid.
  In short: You have never been paid.
  A lie to Odile 1: Oh, nothing. I’m in insurance.
    Instead: There’s a poster of me. It has one word on it, in capitals.
    Instead: A film, for eleven seconds. I did my own stunt.
    Instead: Your trash, possibly. I do this street on Tuesdays.
  Gary 2: So what do you do, when you’re not a bear?
    2. I’m always like this. I’ve never been paid for it.
  A lie to Gary 2: Accounts receivable.
    Instead: I’m always a real bear. In summer I fish at the falls.
    Instead: There’s no such time. I do get into beehives.

You break into beehives. The bees have made their position clear.
  In short: You break into beehives.
  Odile 3: There’s a wound in this performance. Who hurt you?
    2. The bees. In fairness, I had broken into their hive.
  Gary 2: So what do you do, when you’re not a bear?
    3. There’s no such time. I do get into beehives.
  Lou 3: Who taught you to eat like you mean it?
    3. The bees. You learn to be quick inside a hive.

You live in a cave. It has one room, stone throughout, and some bats.
  In short: You live in a cave.
  Pruitt 1: I don’t have you on my list. Where do you reside?
    3. A cave. One room, stone throughout.
  A lie to Pruitt 1: Number 14. The one with the gazebo.
    Instead: Just up the hill.
    Instead: Wherever the helicopter leaves me, I walk home.
  Bea 4: Where do you store it in the off season?
    1. In a cave, from November to March. I sleep in it.
  Imani 2: As Goldilocks, I have to ask. How’s your bed?
    1. Too hard, in places. It’s the floor of a cave.
  A lie to Imani 2: Memory foam. Just right.
    Instead: Too cold some nights, so I borrow people’s hot tubs.
    Instead: Just right for staying in from November to March.
  Wendell 1: I’m recording, is that okay? Ever see anything strange in the woods?
    3. There’s something in my cave, but I think it’s bats.

Your place is just up the hill, and you have never lived anywhere else for long.
  In short: You live just up the hill.
  Odile 4: Now, just for me, drop the act. Who’s really in there?
    2. Just someone from up the hill.
  Pruitt 1: I don’t have you on my list. Where do you reside?
    1. Just up the hill.
  Bea 4: Where do you store it in the off season?
    2. Up the hill, at my place.
  Wendell 3: Something howls on that hill at night. What’s your theory?
    2. I live up the hill, and it has never bothered me.

You go to bed in November and get up in March.
  In short: You sleep from November to March.
  Odile 3: There’s a wound in this performance. Who hurt you?
    3. My mother sent me up a tree and left. I went to bed from November to March.
  Bea 4: Where do you store it in the off season?
    1. In a cave, from November to March. I sleep in it.
  Imani 2: As Goldilocks, I have to ask. How’s your bed?
    3. Just right for staying in from November to March.
  Wendell 2: Have you ever lost time? Woken up somewhere you can’t explain?
    1. I lose November to March every year.

The state has twice flown you somewhere remote by helicopter. You slept, and walked home.
  In short: You travel by helicopter.
  Pruitt 1: I don’t have you on my list. Where do you reside?
    2. Wherever the helicopter leaves me, I walk home.
  Bea 4: Where do you store it in the off season?
    3. It goes where I go. It’s been on a helicopter twice, even with four inches of claws.
  Imani 3: Sorry, habit. When was your last checkup?
    1. My agent arranges all that. There’s usually a helicopter.
  Wendell 2: Have you ever lost time? Woken up somewhere you can’t explain?
    2. Twice it was a helicopter, and once I woke with a tag in my ear.
  A lie to Wendell 2: No, never.
    Instead: I lose November to March every year.
    Instead: I’ve dozed off in other people’s hot tubs.

You have spent years in the woods, among bears, doing as they do.
  In short: You have spent years in the woods.
  Odile 2: And how does one prepare for a role like this?
    1. I spent years in the woods, and I never take this off.
  A lie to Odile 2: I watched a few videos this afternoon.
    Instead: I gain 200 pounds every fall. It helps that I’ll do anything for honey.
    Instead: I don’t, really. I sit and look at the stars.
  Bea 2: How on earth do you clean it?
    1. I never take it off. It picks up a lot, over years in the woods.
  A lie to Wendell 1: I’m not really an outdoors person.
    Instead: Photographers. They hide in the bushes.
    Instead: The stars are a bit strange. I like to look at them.
    Instead: There’s something in my cave, but I think it’s bats.

When people go on vacation, you sit in their hot tubs.
  In short: You borrow people’s hot tubs.
  Pruitt 3: Someone has been at the trash cans. Where were you on Tuesday?
    3. At the trash cans. Afterward I sat in somebody’s hot tub.
  Imani 2: As Goldilocks, I have to ask. How’s your bed?
    2. Too cold some nights, so I borrow people’s hot tubs.
  Wendell 2: Have you ever lost time? Woken up somewhere you can’t explain?
    3. I’ve dozed off in other people’s hot tubs.

You scratch your back on trees, poles and anything else that’s upright.
  In short: You scratch your back on things.
  Bea 2: How on earth do you clean it?
    3. I scratch it against a tree until the loose bits come off.
  Scratch your back on the bookcase: You back up to the bookcase and bob until you find the spot. Most of Dickens falls out.

Nobody invited you tonight. The door was open, and you came for the buffet.
  In short: You came for the buffet.
  Pruitt 2: And the purpose of your visit this evening?
    2. I came for the buffet.
  A lie to Pruitt 2: I’m a friend of the host.
    Instead: I’m about to fast for five months, and I smelled the salmon from three miles off.
    Instead: It makes a change from outside, where photographers hide in the bushes.
  Bea 3: The padding moves so naturally. What’s it stuffed with?
    2. Anything from a buffet. That’s why I came.
  Lou 1: You’ve been staring at my buffet since you came in. Any allergies?
    2. None. Your buffet is the reason I came.
  A lie to Lou 1: I ate before I came, thanks.
    Instead: None. I take my salmon whole, head first.
    Instead: None, but I do fast for five months a year.

You eat salmon whole, head first, and raw if possible.
  In short: You eat salmon whole.
  Bea 3: The padding moves so naturally. What’s it stuffed with?
    1. Salmon. I put them in whole.
  Lou 1: You’ve been staring at my buffet since you came in. Any allergies?
    1. None. I take my salmon whole, head first.
  Eat the salmon: You pick up the salmon, which serves twenty, and post it in head first.

There is nothing that you won’t do for honey.
  In short: You will do anything for honey.
  Odile 2: And how does one prepare for a role like this?
    2. I gain 200 pounds every fall. It helps that I’ll do anything for honey.
  Lou 2: Go on, then. What’s the secret ingredient in my cake?
    1. Clover honey. I smelled it three miles away, and I’ll do anything for it.
  Eat the honey cake: You lower your face into the honey cake. When you come up, there is no cake.

On a good day you eat 30,000 berries.
  In short: You eat berries by the thousand.
  Pruitt 3: Someone has been at the trash cans. Where were you on Tuesday?
    1. Could we talk about berries? On a good day I eat 30,000.
  Lou 2: Go on, then. What’s the secret ingredient in my cake?
    2. Not berries. I eat 30,000 on a good day, so I’d know.
  Eat the berry trifle: You go through the trifle berry by berry, at a speed that’s hard to follow.

You can smell dinner from three miles away.
  In short: You can smell dinner three miles off.
  Pruitt 2: And the purpose of your visit this evening?
    1. I’m about to fast for five months, and I smelled the salmon from three miles off.
  Lou 2: Go on, then. What’s the secret ingredient in my cake?
    1. Clover honey. I smelled it three miles away, and I’ll do anything for it.
  A lie to Lou 2: I couldn’t possibly tell.
    Instead: Not berries. I eat 30,000 on a good day, so I’d know.
    Instead: I’m no expert. I’ve never even used a fork.

For five months of the year you eat nothing at all.
  In short: You fast for five months.
  Pruitt 2: And the purpose of your visit this evening?
    1. I’m about to fast for five months, and I smelled the salmon from three miles off.
  Bea 3: The padding moves so naturally. What’s it stuffed with?
    3. Me. I gain 200 pounds every fall, and then I fast for five months.
  Lou 1: You’ve been staring at my buffet since you came in. Any allergies?
    3. None, but I do fast for five months a year.

You have never used a fork. You lead with the face.
  In short: You have never used a fork.
  Lou 2: Go on, then. What’s the secret ingredient in my cake?
    3. I’m no expert. I’ve never even used a fork.
  A lie to Lou 3: I took a course in Lyon.
    Instead: My mother, until she left me up a tree.
    Instead: It’s the family trade. We fish at the falls.
    Instead: The bees. You learn to be quick inside a hive.

When people meet you outdoors, they back away slowly. You wish that one would stay.
  In short: You make people back away.
  Odile 3: There’s a wound in this performance. Who hurt you?
    1. Outdoors, everyone I meet backs away slowly.
  Gary 3: Nobody’s talked to me all night. Any tips, bear to bear?
    1. People back away from me too. I don’t think it’s the ears.
  A lie to Gary 3: Just be confident. People love me.
    Instead: Don’t pretend. I never do.
    Instead: I stand up, eight feet tall, and sway. If that fails, I roar.

When you were two, your mother sent you up a tree and left. It’s the custom.
  In short: You were left up a tree.
  Odile 3: There’s a wound in this performance. Who hurt you?
    3. My mother sent me up a tree and left. I went to bed from November to March.
  A lie to Odile 3: Nobody. I had a very ordinary childhood.
    Instead: Outdoors, everyone I meet backs away slowly.
    Instead: The bees. In fairness, I had broken into their hive.
  Lou 3: Who taught you to eat like you mean it?
    1. My mother, until she left me up a tree.

You can’t lie, and you have never pretended to be anything.
  In short: You never pretend.
  Odile 4: Now, just for me, drop the act. Who’s really in there?
    1. There’s only me. The fur grows out of me. I never pretend.
  Gary 3: Nobody’s talked to me all night. Any tips, bear to bear?
    2. Don’t pretend. I never do.

You like to sit and look at the stars. Some of them are shaped like your mother.
  In short: You like to look at the stars.
  Odile 2: And how does one prepare for a role like this?
    3. I don’t, really. I sit and look at the stars.
  Wendell 1: I’m recording, is that okay? Ever see anything strange in the woods?
    2. The stars are a bit strange. I like to look at them.

When you hear music, you stand up, eight feet tall, and sway.
  In short: You sway, eight feet tall.
  Gary 3: Nobody’s talked to me all night. Any tips, bear to bear?
    3. I stand up, eight feet tall, and sway. If that fails, I roar.
  Dance: You rise to your full height and sway. The mirror ball rests on your head.

Your roar rattles windows. You mostly mean it as hello.
  In short: You can roar.
  Odile 4: Now, just for me, drop the act. Who’s really in there?
    3. Someone with a loud roar and a very patient agent.
  Gary 3: Nobody’s talked to me all night. Any tips, bear to bear?
    3. I stand up, eight feet tall, and sway. If that fails, I roar.
  Wendell 3: Something howls on that hill at night. What’s your theory?
    1. That’s me. It’s more of a roar. I mean it as hello.
  A lie to Wendell 3: Probably the wind.
    Instead: I live up the hill, and it has never bothered me.
    Instead: An Englishman whispered about it in a film. I was in that film.
  Say hello to the moon: You say hello to the moon. Down the street, three car alarms say hello back. Indoors, the band drowns it all out.

You are a real bear.
  In short: You say that you’re a real bear.
  A lie to Odile 4: You got me. I’m Kevin, from Dayton.
    Instead: There’s only me. The fur grows out of me. I never pretend.
    Instead: Just someone from up the hill.
    Instead: Someone with a loud roar and a very patient agent.
  Gary 2: So what do you do, when you’re not a bear?
    1. I’m always a real bear. In summer I fish at the falls.
  Whispered: I’m a real bear.

Anyone who put an ear to your chest would hear your heart. It is slow, and very large.
  In short: You have a bear’s heartbeat.
