// The fields of a report, for sending one and for correcting one.
import editing { Draft }
import messages
import ../../share/grid { Square }
import ../../share/species { Species }
import ../../src/reports { Details }
import ./chart { Chart }
import ./words

table Say | text: Literal? {
  species | `What did you catch?`
  kilos   | `How many kilograms?`
  square  | `Where? Only you will see this square.`
  squares | `Squares`
}

Say is translated

// `children` follow the last field.
pub view ReportFields(edit draft: Draft<Details>, children: view()) {
  <div class="report-fields">
    <div class="stack">
      <SpeciesPicker species={edit @draft.species}/>
      <div>
        <label>
          {say(:kilos)}
          <input
            class="kilos"
            inputmode="numeric"
            autocomplete="off"
            required
            value={edit @draft.kilos}
          />
        </label>
      </div>
    </div>
    <SquarePicker square={edit @draft.square}/>
    <div class="stack">children()</div>
  </div>
}

view SpeciesPicker(edit species: Draft<Species>) {
  <fieldset name="species">
    <legend>{say(:species)}</legend>
    <div class="species">
      for choice in Species.all {
        <label class="chip-choice">
          <input
            type="radio"
            name="species"
            value={choice}
            checked={edit @species}
            aria-label={words.local_name(choice)}
            required
          />
          {words.local_name(choice)}
          if choice is not :other { <small>{words.common_name(choice)}</small> }
        </label>
      }
    </div>
  </fieldset>
}

// The square isn't kept on the device, since phones are often shared.
view SquarePicker(edit square: Draft<Square>) {
  <fieldset name="square" class="where">
    <legend>{say(:square)}</legend>
    <Chart label={say(:squares)}>
      for choice in chart.squares key "{choice}" {
        <label class="square">
          <input
            type="radio"
            name="square"
            value="{choice}"
            checked={edit @square}
            required
            data-never-store=""
          />
          "{choice}"
        </label>
      }
    </Chart>
  </fieldset>
}
