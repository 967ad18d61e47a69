// Proves that a fear is honored by more than a cage. Nothing here uses the aliens' idea of a clash.
import ./beliefs { knows }
import ./home { Home }
import ./room { Room }
import ./words { Fact, Relation, Thing }

spec fn is_fitted(room: Room, subject: Thing, relation: Relation, object: Thing) -> Bool {
  subject != object and room.has_fitting(Fact { subject, relation, object })
}

// Whether each of the things is straight inside the next, or has a hose from it. To fill the room
// isn't to be inside anything, and is dealt with by itself.
spec fn is_chain(room: Room, relation: Relation, things: [Thing]) -> Bool {
  things.size > 0 and every i in 1..things.size {
    things[i] != :room and is_fitted(room, things[i - 1], relation, things[i])
  }
}

spec fn is_standing_fear(home: Home, index: Size) -> Bool {
  index < home.hearing.statements.size
    and home.hearing.reports[index] is none
    and home.hearing.statements[index].relation == :fears
}

// If A fears B, they're never in the same holder, however deeply. Either nest may be just the one
// thing, so neither is ever in the other.
pub proof fn never_share_a_holder(home: Home, index: Size, one: [Thing], other: [Thing]) {
  require is_standing_fear(home, index)
  require is_chain(home.room, :inside, one) and is_chain(home.room, :inside, other)

  spec fear = home.hearing.statements[index]

  require one[0] == fear.subject and other[0] == fear.object

  claim one.last() != other.last()

  chain_is_known(home, :inside, one)
  chain_is_known(home, :inside, other)
}

// No run of hoses brings B to A.
pub proof fn is_never_supplied(home: Home, index: Size, hoses: [Thing]) {
  require is_standing_fear(home, index) and is_chain(home.room, :needs, hoses)

  spec fear = home.hearing.statements[index]
  claim hoses[0] != fear.subject or hoses.last() != fear.object

  chain_is_known(home, :needs, hoses)
}

pub proof fn never_fills_the_room(home: Home, index: Size) {
  require is_standing_fear(home, index)
  claim not is_fitted(home.room, home.hearing.statements[index].object, :inside, :room)
}

proof fn chain_is_known(home: Home, relation: Relation, things: [Thing]) {
  require relation is :inside | :needs and is_chain(home.room, relation, things)

  spec subject = things[0]
  spec object = things[things.size - 1]
  claim subject == object or knows(home.beliefs.steps, Fact { subject, relation, object })

  if things.size > 1 { chain_is_known(home, relation, things[..things.size - 1]) }
}
