// The three peoples, each on a grid of 100 by 100.
import ../story/peoples { People }

pub view Host(people: People) {
  match people {
    :ollo => <Ollo/>
    :varrow => <Varrow/>
    :thrum => <Thrum/>
  }
}

view Eye(x: F64, y: F64, radius: F64) {
  <circle cx={x} cy={y} r={radius} fill="#fffdf7"/>
  <circle class="ink" cx={x} cy={y + radius * 0.1} r={radius * 0.5}/>
  <circle cx={x + radius * 0.2} cy={y - radius * 0.15} r={radius * 0.17} fill="#fff" stroke="none"/>
}

view Ollo() {
  for x in [18, 34, 50, 66, 82] {
    <path d="M{x - 6} 56 q-5 13 0 23 t-2 16 q3 7 9 2 q7 -8 3 -19 t2 -22 Z" fill="#b779d6"/>
  }
  <path
    d="M5 56 Q3 2 50 1 Q97 2 95 56 q-7 12 -15 2 q-7 12 -15 2 q-7 12 -15 1 q-8 11 -15 -1 q-8 10 -15 -2 q-8 10 -15 -2 Z"
    fill="#f0a6dc"
  />
  <path class="shine" d="M16 30 Q20 16 32 11"/>
  <Eye x={31.0} y={35.0} radius={7.5}/>
  <Eye x={50.0} y={26.0} radius={9.0}/>
  <Eye x={69.0} y={35.0} radius={7.5}/>
  <path d="M42 45 Q50 54 58 45" fill="none"/>
  <path d="M15 47 h7 M78 47 h7" stroke="#e4679f" stroke-width="4"/>
}

view Varrow() {
  <path d="M38 22 Q33 12 43 6 Q44 11 47 10 Q47 4 53 0 Q54 8 61 11 Q66 16 62 22 Z" fill="#ffb238"/>
  <path d="M24 48 Q2 42 3 60 Q5 76 22 74 L21 67 Q10 68 10 59 Q10 51 22 55 Z" fill="#b85a38"/>
  <path d="M76 48 Q98 42 97 60 Q95 76 78 74 L79 67 Q90 68 90 59 Q90 51 78 55 Z" fill="#b85a38"/>
  <path d="M29 99 L34 88 H46 V99 Z M71 99 L66 88 H54 V99 Z" fill="#b85a38"/>
  <path
    d="M36 26 Q36 32 28 37 Q12 50 18 70 Q24 92 50 92 Q76 92 82 70 Q88 50 72 37 Q64 32 64 26 Z"
    fill="#de7c4f"
  />
  <rect x="30" y="20" width="40" height="8" rx="4" fill="#b85a38"/>
  <path
    d="M23 73 l7 -5 l7 7 l6.5 -6 l6.5 7 l6.5 -7 l6.5 6 l7 -7 l7 5"
    fill="none"
    stroke="#2f9c95"
    stroke-width="3.5"
  />
  <Eye x={38.0} y={47.0} radius={7.5}/>
  <Eye x={62.0} y={47.0} radius={7.5}/>
  <path d="M43 57 Q50 66 57 57 Z" fill="#ffb238"/>
}

view Thrum() {
  <path d="M40 50 Q12 18 2 36 Q-2 54 18 62 Q4 74 14 86 Q28 90 42 68 Z" fill="#a9e0c2"/>
  <path d="M60 50 Q88 18 98 36 Q102 54 82 62 Q96 74 86 86 Q72 90 58 68 Z" fill="#a9e0c2"/>
  <circle cx="15" cy="44" r="5" fill="#f7d154"/>
  <circle cx="85" cy="44" r="5" fill="#f7d154"/>
  <path d="M43 22 Q24 20 24 1 Q42 4 43 22 Z M57 22 Q76 20 76 1 Q58 4 57 22 Z" fill="#c98f3c"/>
  <path d="M42 90 L39 99 H33 M58 90 L61 99 H67" fill="none"/>
  <ellipse cx="50" cy="72" rx="19" ry="22" fill="#f7d154"/>
  <path d="M34 73 Q50 79 66 73 M38 84 Q50 89 62 84" fill="none" stroke="#c98f3c" stroke-width="4"/>
  <path d="M29 50 q-5 10 5 11 q3 8 11 4 q5 6 10 0 q8 4 11 -4 q10 -1 5 -11 Z" fill="#fffdf7"/>
  <ellipse cx="50" cy="38" rx="23" ry="19" fill="#fbe9a8"/>
  <Eye x={39.5} y={36.0} radius={8.0}/>
  <Eye x={60.5} y={36.0} radius={8.0}/>
  <path d="M45 48 Q50 53 55 48" fill="none"/>
}
