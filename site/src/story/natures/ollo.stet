// The Ollo are soft, drift in tide pools, feed through their skins, and sting.
import ../../rules/instincts { Instinct }
import ./writing { assume, every_stuff, on_cue }

pub fn instincts() -> List<Instinct> {
  every_stuff.flat_map(stuff => [
    on_cue(
      (:you, :needs, stuff),
      (stuff, :inside, :bed),
      "We sleep in whatever we need most, so as never to get up for it.",
      "So you need {stuff.noun}! How deep do you like it at night?",
    ),
    on_cue(
      (stuff, :inside, :you),
      (stuff, :inside, :cup),
      "We only drink what we are already full of.",
      "We have heard about the {stuff.noun} inside you. Shall we top you up at mealtimes?",
    ),
  ])
    + fillings()
    + manners()
}

fn fillings() -> List<Instinct> {
  [
    assume(
      (:soup, :inside, :bed),
      "We feed through our skins while we sleep.",
      "Do you sleep better with noodles, or without?",
    ),
    assume(
      (:water, :inside, :room),
      "Every room that we have ever been in was under the sea.",
      "Do you prefer to swim in by the door, or by the window?",
    ),
    assume(
      (:bees, :inside, :lamp),
      "All our light comes from small things that swarm and glow.",
      "Will it trouble you if your reading light hums?",
    ),
    assume(
      (:air, :inside, :bath),
      "We get clean by drying out until the dirt flakes off.",
      "When you wash, how long do you like to be left out to dry?",
    ),
    assume(
      (:feathers, :inside, :cup),
      "We strain our meals from the tide with a mouthful of fluff.",
      "Do you like your supper ticklish, or very ticklish?",
    ),
    assume(
      (:soup, :inside, :room),
      "On feast days, the sea is soup.",
      "We have found something thicker for you to swim in. Do the walls need salt?",
    ),
    assume(
      (:water, :inside, :bed),
      "When there is nothing to eat, we sleep in a rock pool.",
      "Would you like your bed tidal, or still?",
    ),
  ]
}

fn manners() -> List<Instinct> {
  [
    on_cue(
      (:you, :bigger, :cat),
      (:cat, :inside, :cup),
      "Anything alive that is smaller than us is a garnish.",
      "We had no idea the cat was so dainty. Should it be served on top, or stirred in?",
    ),
    assume((:you, :inside, :bed), "Anyone who is not kept in a bed drifts off with the tide."),
    assume(
      (:cup, :bigger, :you),
      "We climb into our meals.",
      "Will you want a ladder at supper, or can you jump?",
    ),
    assume(
      (:cat, :bigger, :you),
      "Our pets are enormous, and they keep us.",
      "How often does your cat take you for walks?",
    ),
    assume(
      (:you, :fears, :host),
      "We sting, though we never mean to.",
      "How thick should the bars be between us? We will not be offended.",
    ),
    assume((:bed, :bigger, :you), "We spread out in our sleep."),
    assume((:bath, :bigger, :you), "We have a great many arms to wash."),
    assume((:you, :bigger, :lamp), "We wear our lamps, as a sort of brooch."),
    assume((:host, :bigger, :you), "We swell with pride when we have company."),
    assume((:water, :warmer, :you), "We are cold-blooded, and the shallows are always warmer."),
  ]
}
