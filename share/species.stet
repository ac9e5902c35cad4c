// What the boats land, with the Wolof name that's used on the beach. `other` is anything else.
pub table Species | wolof: Str {
  sardinella      | "Yaboy"
  bonga           | "Cobo"
  horse_mackerel  | "Diaï"
  mullet          | "Guiss"
  grouper         | "Thiof"
  barracuda       | "Seudd"
  grunt           | "Sompat"
  catfish         | "Kong"
  cutlassfish     | "Tallar"
  octopus         | "Yaranka"
  cuttlefish      | "Yeuredeu"
  other           | ""
}
