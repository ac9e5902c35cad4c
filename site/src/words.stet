// How every screen writes weights, days, species and notices.
import locale
import messages
import time { Date }
import ../../share/species { Species }
import ../../src/notices { Kind }

table Say           | text: Literal? {
  kilos(count: Int) | `{count, number} kg`
  boats(count: Int) | `{count, plural, one {# boat} other {# boats}}`
  today(day: Text)  | `Today, {day}`
  stayed_ashore     | `Stayed ashore`
  caught_nothing    | `Caught nothing`
  sardinella        | `Sardinella`
  bonga             | `Bonga shad`
  horse_mackerel    | `Horse mackerel`
  mullet            | `Mullet`
  grouper           | `White grouper`
  barracuda         | `Barracuda`
  grunt             | `Grunt`
  catfish           | `Sea catfish`
  cutlassfish       | `Cutlassfish`
  octopus           | `Octopus`
  cuttlefish        | `Cuttlefish`
  other             | `Other`
}

Say is translated

pub fn kilos(count: Int) -> Text { say(:kilos(count)) }

pub fn boats(count: Int) -> Text { say(:boats(count)) }

// As in "Mon Mar 1".
pub fn short_day(day: Date) -> Text {
  "{locale.date(day, :short_weekday)} {locale.date(day, :month_and_day)}"
}

// As in "Today, Mon Mar 1", or just "Sun Feb 28".
pub fn recent_day(day: Date, today: Date) -> Text {
  if day == today { say(:today(short_day(day))) } else { short_day(day) }
}

pub fn notice(kind: Kind) -> Text {
  say(match kind {
    :stayed_ashore => :stayed_ashore
    :caught_nothing => :caught_nothing
  })
}

// The name that's used on the beach.
pub fn local_name(species: Species) -> Text {
  if species.wolof.is_empty() { common_name(species) } else { Text(species.wolof) }
}

// The name in the page's language.
pub fn common_name(species: Species) -> Text { say(row_for(species)) }

table row_for(species: Species) -> Say {
  :sardinella     => :sardinella
  :bonga          => :bonga
  :horse_mackerel => :horse_mackerel
  :mullet         => :mullet
  :grouper        => :grouper
  :barracuda      => :barracuda
  :grunt          => :grunt
  :catfish        => :catfish
  :cutlassfish    => :cutlassfish
  :octopus        => :octopus
  :cuttlefish     => :cuttlefish
  :other          => :other
}
