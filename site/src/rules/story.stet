// The bear's life story, which never changes. A Fact is one line of it, and there's no such thing
// as a false Fact. Whatever the bear says or does is made of Facts, so it has no way to lie.

pub table Topic | label: Str | title: Str {
  suit          | "fur"      | "Your remarkable suit"
  work          | "work"     | "Your job"
  home          | "homes"    | "Your home"
  food          | "food"     | "Your appetite"
  heart         | "feelings" | "Your inner life"
}

// A gist finishes a sentence that begins with "You".
pub table Fact  | topic: Topic | gist: Str {
  own_fur       | :suit        | "grow your own fur"
  nine_years    | :suit        | "have had that coat for nine years"
  never_off     | :suit        | "never take it off"
  mothers_looks | :suit        | "got the look from your mother"
  river_bath    | :suit        | "bathe in the river"
  claws         | :suit        | "have four-inch claws"
  bulking_up    | :suit        | "gain 200 pounds every fall"
  ear_tag       | :suit        | "wear a tag in your ear"
  film          | :work        | "were in a film"
  photographers | :work        | "are followed by photographers"
  agent         | :work        | "have an agent"
  poster        | :work        | "are on a poster"
  fishing       | :work        | "fish at the falls"
  trash         | :work        | "do the trash on Tuesdays"
  unpaid        | :work        | "have never been paid"
  beehives      | :work        | "break into beehives"
  cave          | :home        | "live in a cave"
  up_the_hill   | :home        | "live just up the hill"
  hibernation   | :home        | "sleep from November to March"
  helicopter    | :home        | "travel by helicopter"
  woods         | :home        | "have spent years in the woods"
  hot_tubs      | :home        | "borrow people’s hot tubs"
  scratching    | :home        | "scratch your back on things"
  buffet        | :food        | "came for the buffet"
  raw_salmon    | :food        | "eat salmon whole"
  honey         | :food        | "will do anything for honey"
  berries       | :food        | "eat berries by the thousand"
  nose          | :food        | "can smell dinner three miles off"
  fasting       | :food        | "fast for five months"
  no_fork       | :food        | "have never used a fork"
  lonely        | :heart       | "make people back away"
  left_in_tree  | :heart       | "were left up a tree"
  no_pretending | :heart       | "never pretend"
  stars         | :heart       | "like to look at the stars"
  swaying       | :heart       | "sway, eight feet tall"
  roar          | :heart       | "can roar"
  real_bear     | :heart       | "say that you’re a real bear"
  heartbeat     | :heart       | "have a bear’s heartbeat"
}

pub table in_full(fact: Fact) -> Str {
  :own_fur       => "Your fur grows out of you. There is no zipper, and nobody else is inside."
  :nine_years    => "You are nine years old, and your coat has been coming along for all nine."
  :never_off     => "You have never taken your coat off, not even to sleep."
  :mothers_looks => "Your mother looked just like this, and so did hers."
  :river_bath    => "You wash in the river, coat and all, and shake yourself dry."
  :claws         => "Your claws are four inches long. They open logs, coolers and most cars."
  :bulking_up    => "Every fall you put on 200 pounds, on purpose."
  :ear_tag       => "You once woke from a sudden nap with a yellow tag in your ear. It says 47."
  :film          => "You were in a nature film for eleven seconds, falling off a log. An Englishman whispered about it."
  :photographers => "Photographers hide in bushes and wait all day for you."
  :agent         => "A state wildlife agent follows your career closely. Her name is Denise."
  :poster        => "Your picture is on a poster at the trailhead, under the word CAUTION."
  :fishing       => "Each summer you stand in the falls and catch fish. It’s the family trade."
  :trash         => "On Tuesdays you go through every trash can on this street."
  :unpaid        => "You have never had an employer, and you have never been paid."
  :beehives      => "You break into beehives. The bees have made their position clear."
  :cave          => "You live in a cave. It has one room, stone throughout, and some bats."
  :up_the_hill   => "Your place is just up the hill, and you have never lived anywhere else for long."
  :hibernation   => "You go to bed in November and get up in March."
  :helicopter    => "The state has twice flown you somewhere remote by helicopter. You slept, and walked home."
  :woods         => "You have spent years in the woods, among bears, doing as they do."
  :hot_tubs      => "When people go on vacation, you sit in their hot tubs."
  :scratching    => "You scratch your back on trees, poles and anything else that’s upright."
  :buffet        => "Nobody invited you tonight. The door was open, and you came for the buffet."
  :raw_salmon    => "You eat salmon whole, head first, and raw if possible."
  :honey         => "There is nothing that you won’t do for honey."
  :berries       => "On a good day you eat 30,000 berries."
  :nose          => "You can smell dinner from three miles away."
  :fasting       => "For five months of the year you eat nothing at all."
  :no_fork       => "You have never used a fork. You lead with the face."
  :lonely        => "When people meet you outdoors, they back away slowly. You wish that one would stay."
  :left_in_tree  => "When you were two, your mother sent you up a tree and left. It’s the custom."
  :no_pretending => "You can’t lie, and you have never pretended to be anything."
  :stars         => "You like to sit and look at the stars. Some of them are shaped like your mother."
  :swaying       => "When you hear music, you stand up, eight feet tall, and sway."
  :roar          => "Your roar rattles windows. You mostly mean it as hello."
  :real_bear     => "You are a real bear."
  :heartbeat     => "Anyone who put an ear to your chest would hear your heart. It is slow, and very large."
}

pub fn facts_about(topic: Topic) -> List<Fact> {
  claim every fact: Fact { result.has(fact) == (fact.topic == topic) }

  Fact.all.filter(fact => fact.topic == topic)
}
