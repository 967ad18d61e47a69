// The small pictures that statements are made of.
import ../rules/words { Fact, Relation, Thing }
import ../story/peoples { People }
import ./solids { Body, Front }
import ./stuff { Motif, paint }

pub view Pictogram(thing: Thing, people: People) {
  <svg
    class="pictogram drawing"
    viewBox="-4 -4 108 108"
    aria-hidden="true"
    data-picture={thing.name}
  >
    if thing.kind == :stuff {
      <circle cx="50" cy="50" r="48" fill={paint(thing).color}/>
      <g transform="translate(10 10) scale(0.8)"><Motif stuff={thing}/></g>
    } else {
      <Body thing={thing} people={people}/>
      <Front thing={thing}/>
    }
  </svg>
}

// In each sign, the solid dot stands for the first thing and the ring for the second.
pub view Sign(relation: Relation) {
  <svg class="sign" viewBox="0 0 60 40" aria-hidden="true" data-picture={relation.name}>
    match relation {
      :inside => {
        <circle cx="30" cy="20" r="17"/>
        <circle class="dot" cx="30" cy="20" r="6"/>
      }
      :needs => {
        <circle class="dot" cx="9" cy="20" r="6"/>
        <path d="M15 20 q5.5 -14 11 0 t11 0 q3 -6 7 -2"/>
        <circle cx="51" cy="20" r="7"/>
      }
      :bigger => {
        <circle class="dot" cx="21" cy="20" r="16"/>
        <circle cx="50" cy="30" r="6"/>
      }
      :warmer => {
        <circle class="dot" cx="17" cy="29" r="8"/>
        <path d="M9 16 q-4 -4 0 -7 t0 -6 M17 15 q-4 -4 0 -7 t0 -6 M25 16 q-4 -4 0 -7 t0 -6"/>
        <circle cx="45" cy="29" r="8"/>
      }
      :fears => {
        <circle class="dot" cx="9" cy="20" r="6"/>
        <path d="M25 4 V36 M33 4 V36"/>
        <circle cx="49" cy="20" r="8"/>
      }
    }
  </svg>
}

pub view Pictured(fact: Fact, people: People) {
  <span class="pictured">
    <Pictogram thing={fact.subject} people={people}/>
    <Sign relation={fact.relation}/>
    <Pictogram thing={fact.object} people={people}/>
  </span>
}
