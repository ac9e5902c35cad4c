// The cooperative's boats. Only the secretary gets the buttons.
import avatar { Avatar }
import calls
import icons { Icon }
import messages
import widgets/dialog
import widgets/menus
import ../../src/account
import ../../src/fleet { Boat }
import ./fleet_dialogs { RenameDialog, SkipperDialog }
import ./layout { Shell }

table Say                             | text: Literal? {
  title                               | `The fleet`
  boat_count(count: Int)              | `{count, plural, =0 {No boats} one {# boat} other {# boats}} in the cooperative`
  no_boats                            | `No boats are listed yet.`
  new_name                            | `New boat's name`
  add                                 | `Add boat`
  options(boat: Text)                 | `Options for {boat}`
  rename                              | `Rename`
  remove                              | `Remove`
  ask_remove(boat: Text)              | `Remove {boat}?`
  remove_detail                       | `Its past reports still count.`
  accept_remove                       | `Remove boat`
  no_skipper                          | `No skipper`
  add_skipper                         | `Add a skipper`
  add_skipper_to(boat: Text)          | `Add a skipper to {boat}`
  take_off(skipper: Text, boat: Text) | `Take {skipper} off {boat}`
}

Say is translated

view FleetScreen() at "/fleet" in Shell {
  live boats = await Server.fleet.list()
  live is_secretary = await Server.account.is_staff()

  <title>{say(:title)}</title>
  <header>
    <hgroup><h1>{say(:title)}</h1><p>{say(:boat_count(@boats.size))}</p></hgroup>
    if @is_secretary { <NewBoatForm/> }
  </header>
  if @boats.is_empty() { <p class="empty">{say(:no_boats)}</p> }
  <ul class="boats">
    for boat in @boats { <BoatCard boat={boat} may_change={@is_secretary}/> }
  </ul>
}

view NewBoatForm() {
  <form
    class="row"
    on.submit={
      _ = await Server.fleet.add_boat(form)
      form.reset()
    }
  >
    <div>
      <input
        name="name"
        aria-label={say(:new_name)}
        placeholder={say(:new_name)}
        required
        autocomplete="off"
      />
    </div>
    <button class="primary">{say(:add)}</button>
  </form>
}

view BoatCard(boat: Boat, may_change: Bool) {
  live decision = calls.deciding_on(boat)
  var is_renaming = false
  var is_adding_skipper = false

  action remove() {
    skip if running

    if await dialog.confirm(
      say(:ask_remove(boat.name)),
      detail: say(:remove_detail),
      accept: say(:accept_remove),
      is_destructive: true,
    ) {
      await Server.fleet.remove_boat(@decision.seen)
    }
  }

  <li class="boat card stack">
    <header>
      <Icon name={icons.sailboat}/>
      <h2>{boat.name}</h2>
      if may_change {
        <menus.Menu class="ghost icon small" aria-label={say(:options(boat.name))}>
          view label() { <Icon name={icons.ellipsis}/> }
          <menus.MenuItem on.click={@is_renaming = true}>{say(:rename)}</menus.MenuItem>
          if boat.skippers.is_empty() {
            <menus.MenuItem on.click={remove()}>{say(:remove)}</menus.MenuItem>
          }
        </menus.Menu>
      }
    </header>
    <Skippers boat={boat} may_change={may_change}/>
    if may_change {
      <button
        class="link"
        aria-label={say(:add_skipper_to(boat.name))}
        on.click={@is_adding_skipper = true}
      >
        {say(:add_skipper)}
      </button>
    }
    if @is_adding_skipper {
      <SkipperDialog boat={boat} on.close={@is_adding_skipper = false}/>
    }
    if @is_renaming {
      <RenameDialog boat={boat} on.close={@is_renaming = false}/>
    }
  </li>
}

view Skippers(boat: Boat, may_change: Bool) {
  if boat.skippers.is_empty() { <p class="muted">{say(:no_skipper)}</p> }
  for skipper in boat.skippers {
    <div class="skipper">
      <Avatar name={skipper.name}/>
      <span class="skipper-name">{skipper.name}</span>
      if may_change {
        <button
          class="ghost icon small"
          aria-label={say(:take_off(skipper.name, boat.name))}
          on.click={await Server.fleet.remove_skipper(boat.id, skipper.id)}
        >
          <Icon name={icons.x}/>
        </button>
      }
    </div>
  }
}
