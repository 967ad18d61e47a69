// What a human guest can live with. The aliens never see this. It decides which of their guesses
// count as mistakes, and how each day of the visit goes.
import ../rules/words { Fact, Thing }

pub fn is_welcome(fact: Fact) -> Bool {
  // Only solids are welcome straight inside air, and nothing is welcome inside any other stuff.
  claim if fact.relation == :inside and fact.object.kind == :stuff {
    result == (fact.object == :air and fact.subject.kind == :solid)
  }

  match fact.relation {
    :inside => belongs_in(fact.subject, fact.object)
    :bigger => may_be_bigger(fact.subject, fact.object)
    :warmer => may_be_warmer(fact.subject, fact.object)
    :needs => true
    :fears => false
  }
}

pub table belongs_in(thing: Thing, holder: Thing) -> Bool {
  :air                              | :room                 => true
  :feathers or :air or :you or :cat | :bed                  => true
  :soup or :water                   | :cup                  => true
  :water or :you                    | :bath                 => true
  :fire                             | :lamp                 => true
  :air or :water or :soup           | :you or :cat or :host => true
  _                                 | :air                  => thing.kind == :solid
  _                                 | _                     => false
}

table may_be_bigger(thing: Thing, other: Thing) -> Bool {
  :you                  | :bed or :bath => false
  :cup or :cat or :lamp | :you          => false
  _                     | _             => true
}

table may_be_warmer(thing: Thing, other: Thing) -> Bool {
  :room | :you            => false
  :you  | :water or :soup => false
  _     | _               => true
}
