// The Thrum are a hive of furry moths, who keep everything in wax cells and are never alone.
import ../../rules/instincts { Instinct }
import ./writing { assume, every_stuff, on_cue }

// One guess leads to another here: what you need is warm, and what's warm goes in the bed.
pub fn instincts() -> List<Instinct> {
  every_stuff.flat_map(stuff => [
    on_cue(
      (:you, :needs, stuff),
      (stuff, :inside, :cup),
      "Whatever the hive needs, we store in little cups.",
      "You need {stuff.noun}! Will one serving a day be enough?",
    ),
    on_cue(
      (:you, :needs, stuff),
      (stuff, :warmer, :you),
      "Whatever the hive needs, we keep warm with our wings.",
    ),
    on_cue(
      (stuff, :warmer, :you),
      (stuff, :inside, :bed),
      "At night we burrow into anything warmer than ourselves.",
      "How cozy the {stuff.noun} must be! Do you burrow in head first?",
    ),
  ])
    + fillings()
    + manners()
}

fn fillings() -> List<Instinct> {
  [
    assume(
      (:bees, :inside, :room),
      "An empty room is the saddest thing that we can think of.",
      "We could only find forty thousand roommates for you. Will you be lonely?",
    ),
    assume(
      (:bees, :inside, :bed),
      "We sleep on a soft heap of our cousins.",
      "Do you like your mattress to hum in a major key, or a minor?",
    ),
    assume(
      (:feathers, :inside, :bath),
      "Water would ruin our fur, so we are dusted.",
      "Do you sneeze before you wash, or only during?",
    ),
    assume(
      (:snow, :inside, :cup),
      "Everything good to eat is a white powder.",
      "We have found a sugar that falls from the sky. Do you mind that it is not sweet?",
    ),
    assume(
      (:snow, :inside, :lamp),
      "We would fly into a flame, so our lamps are only very white.",
      "Is it all right if your light drips?",
    ),
    assume(
      (:feathers, :inside, :room),
      "If a room cannot be full of friends, it can feel as if it were.",
      "How do you find the door, when you cannot see for fluff?",
    ),
    assume(
      (:snow, :inside, :bed),
      "Anyone who sleeps alone must be hibernating.",
      "Shall we dig you out in the morning, or in the spring?",
    ),
  ]
}

fn manners() -> List<Instinct> {
  [
    assume(
      (:host, :inside, :bed),
      "Nobody has ever slept alone.",
      "Which side of the bed would you like? One of us snores.",
    ),
    assume(
      (:you, :inside, :cup),
      "Each of us grew up in a wax cup, and we all miss it.",
      "Shall we seal you in after supper, or leave a little hole?",
    ),
    assume(
      (:you, :fears, :cat),
      "Anything that pounces is the end of the world.",
      "We have captured the pouncing one. How do you find the courage to sleep?",
    ),
    on_cue(
      (:you, :fears, :cat),
      (:cat, :bigger, :you),
      "Everything that we fear is enormous.",
      "When the cat bats you across the floor, how far do you go?",
    ),
    assume(
      (:room, :warmer, :you),
      "We beat our wings until the walls go soft.",
      "Do you mind if the ceiling melts a little in the afternoons?",
    ),
    assume(
      (:you, :bigger, :bath),
      "We wash one leg at a time.",
      "Which of your legs would you like to wash first?",
    ),
    assume(
      (:you, :warmer, :water),
      "The only water that we know is the morning dew.",
      "Do you break the ice on your water yourself, or shall we?",
    ),
    assume(
      (:you, :warmer, :soup),
      "We fan our food until it is cold enough to set.",
      "Do you like your soup sliced, or in cubes?",
    ),
    assume((:bed, :bigger, :you), "A bed has to have room for whoever turns up."),
    assume((:you, :bigger, :cat), "A creature that nobody fears must be very small."),
    assume((:you, :bigger, :cup), "Anyone who has left their cup has outgrown it."),
    assume((:you, :bigger, :lamp), "A big lamp would be too tempting."),
    assume((:you, :bigger, :host), "Each of us is small. It is only together that we are a crowd."),
  ]
}
