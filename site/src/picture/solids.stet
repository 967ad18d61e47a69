// The drawings of solid things, each on a grid of 100 by 100 that it reaches right across. Whatever
// a thing holds is drawn between its `Body` and its `Front`.
import ../rules/words { Thing }
import ../story/peoples { People }
import ./hosts { Host }

pub view Body(thing: Thing, people: People, is_dismayed: Bool = false) {
  match thing {
    :you => <Guest is_dismayed={is_dismayed}/>
    :host => <Host people={people}/>
    :cat => <Cat/>
    :bed => <Bed/>
    :bath => <Bath/>
    :cup => <Cup/>
    :lamp => <Lamp/>
    :room => <Doorway/>
    else => {}
  }
}

// The aliens build vessels of glass, so that a guest can admire what's in them.
pub view Front(thing: Thing) {
  match thing {
    :bed => {
      <path class="glass" d="M8 54 V87 H92 V54"/>
      <path class="shine" d="M15 62 V78 M20 62 V69"/>
      <rect x="6" y="85" width="88" height="7" rx="2" fill="#b9744a"/>
    }
    :bath => {
      <path class="glass" d="M94 54 V70 Q94 89 76 89 H24 Q6 89 6 70 V54"/>
      <path class="shine" d="M14 61 V70 Q14 77 19 80"/>
    }
    :cup => {
      <path class="glass" d="M77 27 V68 Q77 89 57 89 H29 Q9 89 9 68 V27"/>
      <path class="shine" d="M18 38 V66 M24 38 V47"/>
    }
    :lamp => {
      <rect class="glass" x="24" y="32" width="52" height="54" rx="7"/>
      <path class="shine" d="M32 42 V62"/>
      <path d="M22 85 H78 L84 99 H16 Z" fill="#d9a441"/>
    }
    else => {}
  }
}

view Guest(is_dismayed: Bool) {
  <path d="M36 78 V95 H47 V84 H53 V95 H64 V78 Z" fill="#3f74c8"/>
  <path d="M31 99 Q31 93 38 93 H47 V99 Z M69 99 Q69 93 62 93 H53 V99 Z" fill="#e4574f"/>
  <path d="M36 46 Q22 52 19 68 L27 71 Q30 61 36 58 Z" fill="#5b8fe0"/>
  <path d="M64 46 Q74 44 77 31 L85 34 Q82 54 65 58 Z" fill="#5b8fe0"/>
  <circle cx="22.5" cy="73" r="5" fill="#d99a6c"/>
  <circle cx="82" cy="28" r="5" fill="#d99a6c"/>
  <rect x="32" y="42" width="36" height="40" rx="11" fill="#5b8fe0"/>
  <path d="M34 56 H66 M33.5 64 H66.5 M34 72 H66" stroke="#dce9ff" stroke-width="2.5"/>
  <circle cx="50" cy="24" r="20" fill="#d99a6c"/>
  <path d="M30 24 Q27 2 50 1 Q73 2 70 24 Q66 14 57 12 Q46 18 34 17 Z" fill="#4a2f35"/>
  <circle class="ink" cx="42" cy="26" r="2.3"/>
  <circle class="ink" cx="58" cy="26" r="2.3"/>
  if is_dismayed {
    <path class="mouth" d="M43 36 q3.5 -3.5 7 0 t7 0" fill="none"/>
  } else {
    <path class="mouth" d="M43 33 Q50 41 57 33" fill="none"/>
  }
}

view Cat() {
  <path d="M74 97 Q99 97 98 72 Q97 58 89 59 Q84 61 88 70 Q91 86 72 86 Z" fill="#e9893a"/>
  <path d="M28 45 Q10 72 18 90 Q22 99 34 99 H66 Q78 99 82 90 Q90 72 72 45 Z" fill="#f2a04e"/>
  <ellipse cx="50" cy="76" rx="18" ry="19" fill="#ffe9c7" stroke="none"/>
  <ellipse cx="37" cy="95" rx="9" ry="4.5" fill="#ffe9c7"/>
  <ellipse cx="63" cy="95" rx="9" ry="4.5" fill="#ffe9c7"/>
  <path
    d="M23 26 L23 1 L42 13 Q50 11 58 13 L77 1 L77 26 Q86 55 50 56 Q14 55 23 26 Z"
    fill="#f2a04e"
  />
  <path d="M28 10 L36 15 L28 20 Z M72 10 L64 15 L72 20 Z" fill="#f7b9b0" stroke="none"/>
  <path d="M50 15 V23 M43 16 L44 22 M57 16 L56 22" stroke="#c96a25" stroke-width="2.5"/>
  <ellipse class="ink" cx="38" cy="33" rx="2.6" ry="3.8"/>
  <ellipse class="ink" cx="62" cy="33" rx="2.6" ry="3.8"/>
  <path d="M47 39 H53 L50 42.5 Z" fill="#e4574f"/>
  <path
    d="M42 45 Q47 49 50 43 Q53 49 58 45 M28 40 L9 37 M28 44 L10 48 M72 40 L91 37 M72 44 L90 48"
    fill="none"
  />
}

view Bed() {
  <path d="M5 8 Q34 -6 58 8 Q52 19 44 13 Q38 23 30 17 Q24 28 17 24 Q16 42 5 52 Z" fill="#c95d8a"/>
  <path d="M50 15 V24" fill="none"/>
  <path d="M51 24 A5.5 5.5 0 1 0 55 33 A6 6 0 0 1 51 24 Z" fill="#ffd966"/>
  <rect x="8" y="54" width="84" height="33" fill="#f3e7d3"/>
  <path d="M10 42 Q22 42 33 47 Q31 53 33 60 Q20 60 8 57 Q12 50 10 42 Z" fill="#fffdf7"/>
  <rect x="1" y="7" width="7" height="93" rx="3" fill="#b9744a"/>
  <circle cx="4.5" cy="5" r="4.2" fill="#d9a441"/>
  <rect x="92" y="44" width="7" height="56" rx="3" fill="#b9744a"/>
  <circle cx="95.5" cy="42" r="4.2" fill="#d9a441"/>
}

view Bath() {
  <path d="M85 50 V16 Q85 5 73 5 Q62 5 62 14 H58 Q58 1 73 1 Q89 1 89 16 V50 Z" fill="#d9a441"/>
  <path d="M49 23 Q50 13 60 13 Q70 13 71 23 Z" fill="#d9a441"/>
  <path d="M80 36 H94 M80 33 V39 M94 33 V39" fill="none"/>
  <path
    d="M22 86 Q22 95 13 99 H24 Q31 95 32 86 Z M78 86 Q78 95 87 99 H76 Q69 95 68 86 Z"
    fill="#d9a441"
  />
  <path d="M6 52 H94 V70 Q94 89 76 89 H24 Q6 89 6 70 Z" fill="#e3f1f5"/>
  <rect x="1" y="47" width="98" height="7" rx="3.5" fill="#f4fbff"/>
}

view Cup() {
  <path d="M76 33 Q99 28 99 50 Q99 73 74 72 L76 63 Q90 63 90 50 Q90 39 76 42 Z" fill="#5aa9c9"/>
  <path d="M1 89 H87 Q80 99 66 99 H22 Q8 99 1 89 Z" fill="#5aa9c9"/>
  <path d="M55 28 L66 9 Q65 1 72 1 Q79 4 72 11 L60 30 Z" fill="#d5d9e6"/>
  <path d="M9 24 H77 V68 Q77 89 57 89 H29 Q9 89 9 68 Z" fill="#f3f6f7"/>
  <rect x="6" y="20" width="74" height="7" rx="3.5" fill="#5aa9c9"/>
}

view Lamp() {
  <path d="M38 16 Q36 1 50 1 Q64 1 62 16 H58 Q59 5 50 5 Q41 5 42 16 Z" fill="#d9a441"/>
  <path d="M26 34 Q9 38 11 60 Q12 80 24 88 M74 34 Q91 38 89 60 Q88 80 76 88" fill="none"/>
  <rect x="24" y="32" width="52" height="54" rx="7" fill="#f6efdc"/>
  <path d="M18 33 Q28 16 42 14 H58 Q72 16 82 33 Z" fill="#d9a441"/>
}

view Doorway() {
  <path d="M4 96 V46 Q4 4 50 4 Q96 4 96 46 V96 Z" fill="#cdb8ee"/>
  <path d="M4 96 L18 76 H82 L96 96 Z" fill="#b9744a"/>
  <path d="M18 76 V46 Q18 18 50 18 Q82 18 82 46 V76 Z" fill="#efe3ff"/>
  <circle cx="50" cy="45" r="14" fill="#39407f"/>
  <path d="M36 45 H64 M50 31 V59" stroke="#efe3ff"/>
}
