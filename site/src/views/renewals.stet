// A switch for each cord of the chosen cable, in an upkeep.
import icons { Icon }
import ../rules/design { CordId }
import ../tending
import ../words
import ../workshop

pub view Renewals() {
  <fieldset class="renewals" disabled={tending.is_finished}>
    <legend>
      "Renew "
      <small><Icon name={icons.triangle_alert}/>" marks a cord that's overloaded"</small>
    </legend>
    for index in 0..workshop.rope.cords.size {
      <Switch
        id={CordId { role: workshop.role, index }}
        is_overloaded={workshop.forecast.overloaded.has(index)}
      />
    }
  </fieldset>
}

view Switch(id: CordId, is_overloaded: Bool) {
  <label class.over={is_overloaded}>
    <input
      type="checkbox"
      role="switch"
      aria-label="Renew {id.role.name} cord {id.index + 1}"
      aria-describedby="cord-{id.index}"
      checked={not workshop.wear.is_kept(id)}
      on.change={tending.switch_cord(id)}
    />
    <span>
      "Cord {id.index + 1} "
      <small id="cord-{id.index}">
        {words.age(workshop.wear.age(id))}
        if is_overloaded { <span class="sr-only">"and overloaded"</span> }
      </small>
    </span>
    if is_overloaded { <Icon name={icons.triangle_alert}/> }
  </label>
}
