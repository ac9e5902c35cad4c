// A made-up day to play with, which runs the same merging as the server. Anyone may see it.
import icons { Icon }
import messages
import ../../share/grid { Square }
import ../../share/merging { Catch, LeastBoats }
import ./chart { Chart }
import ./layout { Brand, Layout }
import ./shading { ShadedArea }

table Say                                | text: Literal? {
  title                                  | `How your spot stays yours`
  back                                   | `Back to the news`
  explanation                            | `Squares are grouped four at a time, and widened to eight or sixteen until enough different boats are inside. Whatever still falls short is withheld. Try it on this made-up day, where each boat lands 100 kg.`
  least_boats(boats: Int)                | `Fewest boats in an area: {boats}`
  clear                                  | `Clear the sea`
  reported                               | `What skippers report`
  reported_hint                          | `Tap a square to add a boat. A fourth tap empties it.`
  square(name: Text, boats: Int)         | `{name}, {boats, plural, =0 {no boats} one {# boat} other {# boats}}`
  shared                                 | `What members see`
  outcome(published: Int, withheld: Int) | `{published, number} kg published, {withheld, number} kg withheld.`
}

Say is translated

const kilos_per_boat = 100
const most_boats_in_a_square = 3

// The square of each boat.
const first_boats: List<Square> =
  ["C1", "D2", "D2", "C2", "G3", "H6", "G5", "A7"].filter_map(Square.read)

fn catches_of(boats: [Square]) -> List<Catch> {
  List.filled_by(boats.size, i => {
    Catch { boat_id: "{i}", part: boats[i].part(), species: :other, kilos: kilos_per_boat }
  })
}

view HowScreen() at "/how" in Layout {
  var boats = copy first_boats
  var least_boats: LeastBoats = 3
  live summary = merging.summarize(catches_of(@boats), @least_boats)

  <title>{say(:title)}</title>
  <main class="flow">
    <div class="row"><Brand/><a class="end" href="/">{say(:back)}</a></div>
    <hgroup><h1>{say(:title)}</h1><p>{say(:explanation)}</p></hgroup>
    <div class="row">
      <label>
        {say(:least_boats(@least_boats))}
        <input type="range" min="2" max="10" value={edit @least_boats}/>
      </label>
      <button class="end" on.click={@boats.clear()}>{say(:clear)}</button>
    </div>
    <div class="columns">
      <section>
        <h2>{say(:reported)}</h2>
        <p class="muted">{say(:reported_hint)}</p>
        <BoatChart boats={edit @boats}/>
      </section>
      <section>
        <h2>{say(:shared)}</h2>
        <p class="muted" role="status">
          {say(:outcome(@summary.areas.sum(area => area.kilos), @summary.withheld_kilos))}
        </p>
        <Chart label={say(:shared)}>
          for area in @summary.areas key area.block.name() { <ShadedArea area={area}/> }
        </Chart>
      </section>
    </div>
  </main>
}

view BoatChart(edit boats: List<Square>) {
  fn tap(square: Square) {
    if @boats.count(it => it == square) < most_boats_in_a_square {
      @boats.push(square)
    } else {
      @boats.retain(it => it != square)
    }
  }

  <Chart label={say(:reported)}>
    for square in chart.squares key "{square}" {
      count = @boats.count(it => it == square)
      <button
        class="berth plain"
        aria-label={say(:square("{square}", count))}
        on.click={tap(square)}
      >
        for i in 0..count key i { <Icon name={icons.sailboat}/> }
      </button>
    }
  </Chart>
}
