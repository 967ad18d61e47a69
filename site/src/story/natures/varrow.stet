// The Varrow are living pottery. They're fired in kilns, keep a flame inside, and crack when wet.
import ../../rules/instincts { Instinct }
import ./writing { assume, every_stuff, on_cue }

pub fn instincts() -> List<Instinct> {
  every_stuff.flat_map(stuff => [
    on_cue(
      (:you, :needs, stuff),
      (stuff, :inside, :bath),
      "We are porous, and take in what we need by soaking in it.",
      "So you need {stuff.noun}. Is an hour's soak enough, or do you steep overnight?",
    ),
    on_cue(
      (stuff, :inside, :you),
      (stuff, :inside, :lamp),
      "We light our lamps from whatever is inside us.",
      "Do you get enough light to read by from the {stuff.noun} inside you?",
    ),
  ])
    + fillings()
    + manners()
}

fn fillings() -> List<Instinct> {
  [
    assume(
      (:fire, :inside, :room),
      "A home is a kiln with the family in it.",
      "How high do you like the carpet to flicker?",
    ),
    assume(
      (:snow, :inside, :bed),
      "We can only sleep once we have stopped glowing.",
      "Do you mind if your bed has melted by morning?",
    ),
    assume(
      (:soup, :inside, :bath),
      "We are dipped once a week in a thick, savory glaze.",
      "After a wash, do you like to be left glossy, or with a little crust?",
    ),
    assume(
      (:fire, :inside, :cup),
      "We drink a little flame with every meal.",
      "Do you blow your supper out first, or swallow it lit?",
    ),
    assume(
      (:fire, :inside, :lamp),
      "A lamp is a small relative, and needs a fire like anyone else.",
    ),
    assume(
      (:snow, :inside, :room),
      "A Varrow who dislikes fire is ill, and has to be packed in snow.",
      "We hope you feel better soon. Shall we leave a shovel by the door?",
    ),
    assume(
      (:bees, :inside, :bed),
      "When we cannot cool down, we are fanned to sleep by tiny wings.",
      "How many wings does it take to fan you to sleep?",
    ),
  ]
}

fn manners() -> List<Instinct> {
  [
    assume(
      (:room, :warmer, :you),
      "We are fired afresh each day by our surroundings.",
      "At what heat do you become waterproof?",
    ),
    assume(
      (:you, :inside, :host),
      "We carry those we love in the oven of our bellies.",
      "Do you kick much when carried? One of us has been making space.",
    ),
    assume(
      (:you, :bigger, :bed),
      "We sleep balanced on a small stand, so as not to stick to the floor.",
      "Which part of you goes on the bed?",
    ),
    assume((:you, :bigger, :cat), "Our pets are made from the clay that was left over."),
    assume(
      (:cat, :inside, :lamp),
      "Our pets live in lamps, where they can keep warm.",
      "Does your cat cast a nice shadow?",
    ),
    assume(
      (:lamp, :bigger, :you),
      "Our lamps are our ancestors, and we never stop adding to them.",
      "Is a spiral stair the best way for you to reach the wick?",
    ),
    assume(
      (:you, :fears, :water),
      "One drop of water can crack us from top to bottom.",
      "We have caught some of the terrible wet stuff. Is one padlock enough?",
    ),
    assume(
      (:you, :warmer, :soup),
      "Nothing that we cook is as hot as we are.",
      "Do you warm your soup by holding it, or by sitting on it?",
    ),
    assume((:bath, :bigger, :you), "A glaze has to cover us in one dip."),
    assume((:you, :bigger, :cup), "Cups are our children, more or less."),
    assume((:host, :bigger, :you), "The biggest of us is always the host."),
  ]
}
