// The rooms of the house, and what there is to do in them besides talk.
import ./story { Fact }

// The buffet table takes up one of the dining room's places.
pub table Room | title: Str    | where_in: Str        | places: Int {
  library      | "Library"     | "in the library"     | 3
  balcony      | "Balcony"     | "on the balcony"     | 3
  dining_room  | "Dining room" | "in the dining room" | 2
  ballroom     | "Ballroom"    | "in the ballroom"    | 3
}

pub table Antic | room: Room   | is_dish: Bool | label: Str {
  salmon        | :dining_room | true          | "Eat the salmon"
  cake          | :dining_room | true          | "Eat the honey cake"
  trifle        | :dining_room | true          | "Eat the berry trifle"
  dance         | :ballroom    | false         | "Dance"
  scratch       | :library     | false         | "Scratch your back on the bookcase"
  roar          | :balcony     | false         | "Say hello to the moon"
}

pub const dish_count: Int = Antic.all.count(antic => antic.is_dish)

// What anyone who's watching learns.
pub table Antic.shows(self) -> Fact {
  :salmon  => :raw_salmon
  :cake    => :honey
  :trifle  => :berries
  :dance   => :swaying
  :scratch => :scratching
  :roar    => :roar
}
