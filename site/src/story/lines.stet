// The narrator's words for the week.
import ../rules/words { Fact, Thing, capitalized, listed }
import ./comfort { is_welcome }
import ./week { Day }

pub table opening(day: Day) -> Str {
  :monday    => "After years of travel, you stand at a door that was made just for you. Your host, trembling with pride, opens it."
  :tuesday   => "The journey catches up with you. Your host leads you to the bed, and waits to see your face."
  :wednesday => "A gong sounds for supper. The whole town has come to watch you meet the cup."
  :thursday  => "It is tactfully suggested that you might like to try the bath."
  :friday    => "They have made you a cat, from the picture, so that you won't be homesick."
  :saturday  => "On your last evening, you get out the book that you brought, and look for the lamp."
  :sunday    => "The ship is ready. There is only your host left to thank."
}

pub table closing(day: Day, went_well: Bool) -> Str {
  :monday    | true  => "You put down your bag. It feels, absurdly, like coming home."
  :monday    | false => "“Is it just like home?” asks your host. You say that it's very thoughtful."
  :tuesday   | true  => "You sleep for eleven hours. They measure every one."
  :tuesday   | false => "You lie awake. Outside the door, someone is singing you a lullaby in primes."
  :wednesday | true  => "You ask for more, and the town declares a holiday."
  :wednesday | false => "You pat your stomach and eat a biscuit from your luggage. Everyone cheers anyway."
  :thursday  | true  => "You come out pink and new. They ask if you have molted."
  :thursday  | false => "You are no cleaner, but you have been through something together."
  :friday    | true  => "It ignores you completely. You have no idea how they knew."
  :friday    | false => "The cat gives you a long look. It knows whose fault this is."
  :saturday  | true  => "You read aloud until late. They think that it's the best thing since eleven."
  :saturday  | false => "You give up on the book and tell them the plot. They ask to hear it twice."
  :sunday    | true  => "You hug whichever part is offered. They say the room will be kept just as it is."
  :sunday    | false => "It isn't the goodbye that you pictured, but you can tell that they'll miss you."
}

pub table when_empty(thing: Thing) -> Str? {
  :room => "Nothing fills the room at all, not even air. You keep your helmet on."
  :bed  => "There is nothing to lie on but the slats, which are beautifully polished."
  :cup  => "The cup is empty. Everyone leans in to see how you'll like it."
  :bath => "There is nothing to wash with. You mime it, so as not to disappoint them."
  :lamp => "The lamp has nothing to shine with. It is a very handsome darkness."
  _     => none
}

// These are for a vessel that has a solid in it, but no stuff of its own.
pub table when_unfilled(thing: Thing) -> Str? {
  :bed  => "It has not been stuffed with anything. The slats are beautifully polished."
  :cup  => "Nothing has been poured into the cup. Everyone leans in to see how you'll like it."
  :bath => "Nobody has run the bath. You mime a wash, so as not to disappoint them."
  :lamp => "The lamp has no fuel of its own, and what's in it is no good to read by."
  _     => none
}

pub fn describe(fact: Fact) -> Text {
  (subject, object) = (fact.subject, fact.object)
  match fact.relation {
    :inside => filling(object, subject) else placement(subject, object) else stowed(fact)
    :bigger => size(subject, object) else fact.sentence()
    :warmer => warmth(subject, object) else fact.sentence()
    :needs => special_hose(subject, object) else plain_hoses(subject, [object])
    :fears => "{capitalized(object.with_be())} behind bars, for the sake of {reassured(subject)}."
  }
}

fn reassured(thing: Thing) -> Text {
  match thing {
    :you => "your nerves"
    :feathers | :bees => "the {thing.noun}' nerves"
    else => "the {thing.name}'s nerves"
  }
}

// Whether it's a hose with no line of its own, which can share a sentence with others.
pub fn is_plain_hose(fact: Fact) -> Bool {
  fact.relation == :needs and special_hose(fact.subject, fact.object) is none
}

pub fn plain_hoses(needy: Thing, suppliers: [Thing]) -> Text {
  lead = if suppliers.size == 1 { "A hose runs" } else { "Hoses run" }
  nouns = listed(suppliers.map(supplier => "{supplier.noun}"))
  "{lead} from {nouns} to {needy.noun}, so that there's never a shortage."
}

fn stowed(fact: Fact) -> Text {
  remark = if is_welcome(fact) {
    "That seems to be all right."
  } else {
    "It was clearly a lot of work."
  }

  "{capitalized(fact.subject.with_be())} kept inside {fact.object.noun}. {remark}"
}

table filling(holder: Thing, stuff: Thing) -> Str? {
  :room | :air      => "The room is full of air. You take off your helmet and try some. It's excellent."
  :room | :water    => "The room is full of water. Your luggage bobs gently against the ceiling."
  :room | :soup     => "The room is full of soup. A carrot the size of a pillow drifts by."
  :room | :fire     => "The room is on fire, evenly, right into the corners."
  :room | :snow     => "It is snowing in the room, and has been for some years."
  :room | :feathers => "The room is full of feathers. You find the far wall by walking into it."
  :room | :bees     => "The room is full of bees. Each of them has been told your name."
  :bed  | :air      => "It's filled with air, and sighs kindly as you lie down."
  :bed  | :water    => "It's filled with water, with no lid of any kind."
  :bed  | :soup     => "It's filled with soup. Someone has turned down the skin at one corner."
  :bed  | :fire     => "It's filled with fire. A mint has been left on the pillow, briefly."
  :bed  | :snow     => "It's filled with snow, freshly plumped."
  :bed  | :feathers => "It's filled with feathers, each one put in by hand."
  :bed  | :bees     => "It's filled with bees, who shuffle over to make room."
  :cup  | :air      => "It holds a generous helping of air."
  :cup  | :water    => "It holds clear water, which goes well with your biscuits."
  :cup  | :soup     => "It holds soup. Real soup! You could weep."
  :cup  | :fire     => "It holds fire. You are told that it's milder than it looks."
  :cup  | :snow     => "It holds snow, with a side of snow."
  :cup  | :feathers => "It holds feathers. You manage two."
  :cup  | :bees     => "It holds bees. Your supper gets up and leaves."
  :bath | :air      => "It has been run with the finest dry air."
  :bath | :water    => "It has been run with water, which they carried here very carefully."
  :bath | :soup     => "It has been run with soup. There is a crouton where the sponge should be."
  :bath | :fire     => "It has been run with fire, which would certainly get the dirt off."
  :bath | :snow     => "It has been run with snow. The soap is a snowball."
  :bath | :feathers => "It has been run with feathers, and they stick."
  :bath | :bees     => "It has been run with bees, who do their best with tiny brushes."
  :lamp | :air      => "It's full of air, which turns out not to glow."
  :lamp | :water    => "It's full of water, and sheds a steady damp."
  :lamp | :soup     => "It's full of soup, and gives off a rich, dark smell."
  :lamp | :fire     => "A small fire burns in it, and turns the pages gold."
  :lamp | :snow     => "It's full of snow. It is very white, but that isn't the same as bright."
  :lamp | :feathers => "It's full of feathers. You did say something about light."
  :lamp | :bees     => "It's full of bees, who have been asked to glow and are really trying."
  _     | _         => none
}

table placement(thing: Thing, holder: Thing) -> Str? {
  :you  | :bed  => "They tuck you in, so that you can't drift off in the wrong sense."
  :you  | :bath => "You have a standing reservation in it."
  :you  | :cup  => "You are shown to your place, which is in the cup."
  :you  | :host => "You are inside your host, so goodbye takes some climbing."
  :you  | :air  => "You live in a bubble of air, which they polish every morning."
  :host | :bed  => "Your host is in the bed, and means to stay there all week."
  :cat  | :bed  => "The cat is in the bed, exactly where your feet should go."
  :cat  | :cup  => "The cat has been arranged in the cup, as a garnish."
  :cat  | :lamp => "The cat lives in the lamp, and throws an enormous shadow."
  _     | _     => none
}

table size(bigger: Thing, smaller: Thing) -> Str? {
  :bed  | :you  => "It's big enough to stretch out in."
  :you  | :bed  => "It's smaller than you are. You may rest any part that you like."
  :cup  | :you  => "It's bigger than you are, and has a lifeguard."
  :you  | :cup  => "It's small enough to pick up."
  :bath | :you  => "It's big enough to lie back in."
  :you  | :bath => "It's smaller than you are, so this will have to be done in installments."
  :cat  | :you  => "It's bigger than you are, and has noticed."
  :you  | :cat  => "It's smaller than you are, which is the most important thing in a cat."
  :lamp | :you  => "It towers over you, and is a hazard to shipping."
  :you  | :lamp => "It's small enough to carry about."
  :host | :you  => "You have to look up to meet their eyes."
  :you  | :host => "You kneel, to be closer to their eyes."
  _     | _     => none
}

table warmth(warmer: Thing, cooler: Thing) -> Str? {
  :room  | :you   => "It's hotter than blood in here. You begin, gently, to poach."
  :you   | :room  => "It's pleasantly cool."
  :water | :you   => "The water steams."
  :you   | :water => "The water is so cold that it rings."
  :soup  | :you   => "The soup is piping hot."
  :you   | :soup  => "The soup is stone cold."
  _      | _      => none
}

table special_hose(needy: Thing, supplier: Thing) -> Str? {
  :you | :host => "You said that you need them, so they have joined themselves to you by a hose. They have never been so happy."
  _    | _     => none
}

pub table farewell(good_days: Int) -> Str {
  7     => "A perfect week. Across all that dark, with a handful of pictures, you were understood."
  5..=6 => "Very nearly home. You'll miss it more than you'll admit."
  3..=4 => "They got about half of you right, which is more than most relatives do."
  1..=2 => "You were not comfortable, but you have never been so carefully thought about."
  _     => "Every single thing was wrong, and every single thing was done with love."
}
