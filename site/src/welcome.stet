// What a visitor sees in place of any screen that needs an account.
import messages
import ../../share/grid { Block }
import ../../share/merging { Area }
import ./chart { Chart }
import ./layout { Brand, LanguageLink }
import ./shading { ShadedArea }
import ./sign_in { SignInForm }

table Say  | text: Literal? {
  headline | `Share the news. Keep the spot.`
  summary  | `Report your catch, and see where the cooperative found fish. Nobody else sees your square, not even the secretary.`
  how      | `How your spot stays yours`
  example  | `A made-up day`
}

Say is translated

const example: List<Area> = [
  Area {
    block: Block { west: 1, east: 1, north: 0, south: 1 },
    boats: 6,
    kilos: 3_420,
    species: [],
  },
  Area { block: Block { west: 3, east: 3, north: 1, south: 1 }, boats: 4, kilos: 215, species: [] },
  Area { block: Block { west: 2, east: 3, north: 3, south: 3 }, boats: 3, kilos: 640, species: [] },
]

pub view Welcome() {
  <main class="welcome">
    <div class="stack">
      <div class="row masthead"><Brand/><LanguageLink/></div>
      <h1>{say(:headline)}</h1>
      <p class="summary">{say(:summary)}</p>
      <SignInForm/>
    </div>
    <div class="stack">
      <Chart label={say(:example)}>
        for area in example key area.block.name() { <ShadedArea area={area}/> }
      </Chart>
      <p class="row">
        <span class="muted">{say(:example)}</span><a class="end" href="/how">{say(:how)}</a>
      </p>
    </div>
  </main>
}
