// Areas, drawn on the grid in shades that are the same every day, so that days can be compared.
import messages
import ../../share/grid { Block, Square }
import ../../share/merging { Area }
import ../../share/species { Species }
import ./words

table Say           | text: Literal? {
  legend            | `Kilograms in an area`
  under(kilos: Int) | `Under {kilos, number}`
  from(kilos: Int)  | `{kilos, number}+`
}

Say is translated

// The weights at which the shade gets one step stronger.
const steps: List<Int> = [100, 300, 1_000, 3_000]

pub fn shade(kilos: Int) -> Int { steps.count(step => kilos >= step) }

pub fn is_sought(area: Area, sought: Species?) -> Bool {
  sought is not some(species) or area.species.has(species)
}

// An area with its figures, for a Chart.
pub view ShadedArea(area: Area, is_faded: Bool = false) {
  <OnBlock block={area.block} class="area shade-{shade(area.kilos)}" class.faded={is_faded}>
    <span class="area-name">{area.block.name()}</span>
    <strong>{words.kilos(area.kilos)}</strong>
    <span>{words.boats(area.boats)}</span>
  </OnBlock>
}

// A whole day, small and without words.
pub view Thumbnail(areas: [Area], sought: Species?) {
  <div class="thumbnail" aria-hidden="true">
    for area in areas if is_sought(area, sought) key area.block.name() {
      <OnBlock block={area.block} class="shade-{shade(area.kilos)}"/>
    }
  </div>
}

view OnBlock(block: Block, children: view(), ...div) {
  (first, last) = (block.first_square(), block.last_square())

  <div
    style.grid-row="{first.row + 1} / {last.row + 2}"
    style.grid-column="{first.column + 1} / {last.column + 2}"
    ...
  >
    children()
  </div>
}

// Something that covers one square of a Chart.
pub view OnSquare(square: Square, children: view(), ...div) {
  <div style.grid-row="{square.row + 1}" style.grid-column="{square.column + 1}" ...>
    children()
  </div>
}

pub view Legend() {
  <ul class="legend" aria-label={say(:legend)}>
    <li><span class="swatch shade-0"></span>{say(:under(steps[0]))}</li>
    for step in steps {
      <li><span class="swatch shade-{shade(step)}"></span>{say(:from(step))}</li>
    }
    <li aria-hidden="true">"kg"</li>
  </ul>
}
