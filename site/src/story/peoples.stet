// The three peoples who are calling, and what comes naturally to each.
import json { Json }
import ../rules/home { Home }
import ../rules/instincts { Instinct }
import ../rules/words { Statement }
import ./natures/ollo
import ./natures/thrum
import ./natures/varrow

// `last_prime` is where their opening signal stops, for you to carry on.
pub table People | label: Str | star: Str         | light_years: Int | last_prime: Int | temper: Str {
  ollo           | "Ollo"     | "Tau Ceti"        | 12               | 7               | "Nearly like us"
  varrow         | "Varrow"   | "Epsilon Eridani" | 10               | 11              | "Rather strange"
  thrum          | "Thrum"    | "Wolf 1061"       | 14               | 13              | "Utterly alien"
}

People is Json

pub table greeting(people: People) -> Str {
  :ollo   => "You count as we do! We are the Ollo. We drift in warm tide pools, and we have never had a guest. What are you like?"
  :varrow => "Correct, and beautifully so. We are the Varrow. We are made of clay, and each of us keeps a fire inside. What are you like?"
  :thrum  => "Yes! Yes! All nine million of us say yes! We are the Thrum, and we do everything together. What are you like?"
}

// Where two instincts guess at the same question, the earlier one wins.
pub fn People.instincts(self) -> List<Instinct> {
  match self {
    :ollo => ollo.instincts()
    :varrow => varrow.instincts()
    :thrum => thrum.instincts()
  }
}

pub fn People.build_home(self, statements: [Statement]) -> Home { Home(statements, @instincts()) }
