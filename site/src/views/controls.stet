// The sliders that shape the cables.
import widgets/tabs
import ../draft { Control }
import ../rules/design { Pattern, Role, Rope }
import ../rules/grass
import ../words
import ../workshop
import ./range { Range }
import ./renewals { Renewals }

pub view Controls() {
  live pattern = workshop.rope.pattern

  <section class="panel controls" class.fixed={workshop.is_in_upkeep} aria-label="Rope">
    <tabs.Tabs
      id="cables"
      aria-label="Cable"
      items={Role.all}
      selected={workshop.role}
      on.select={workshop.choose(value)}
    >
      view label(role) { {role.label} }
    </tabs.Tabs>
    <tabs.Panel id="cables">
      if workshop.is_in_upkeep { <Renewals/> }
      <Slider
        name="Cords"
        low={design.min_cords}
        high={design.max_cords}
        amount={workshop.rope.cords.size}
        shown="{workshop.rope.cords.size}"
        hint="three strands in each"
        on.slide={draft.try_rope(:cords, rope => rope.with_count(value))}
      />
      <Slider
        name="Twist"
        low={grass.min_twist}
        high={grass.max_twist}
        amount={workshop.rope.twist}
        shown="{workshop.rope.twist}°"
        hint="grips joins, weakens strands"
        on.slide={draft.try_rope(:twist, rope => Rope { ..rope, twist: value })}
      />
      <Slider
        name="Overlap"
        low={grass.min_overlap}
        high={grass.max_overlap}
        amount={@pattern.overlap}
        shown={words.metres(@pattern.overlap)}
        hint="grips joins, costs grass"
        on.slide={lay(:overlap, Pattern { ..@pattern, overlap: value })}
      />
      <Slider
        name="Stagger"
        low={design.min_stagger}
        high={design.max_stagger}
        amount={@pattern.stagger}
        shown={words.metres(@pattern.stagger)}
        hint="keeps joins apart"
        on.slide={lay(:stagger, Pattern { ..@pattern, stagger: value })}
      />
    </tabs.Panel>
    <Slider
      name="Sag"
      low={design.min_sag}
      high={design.max_sag}
      amount={workshop.design.sag}
      shown="{workshop.design.sag}%"
      hint="eases the pull on both cables"
      on.slide={draft.try_sag(value)}
    />
  </section>
}

// A slider that comes back to where it started leaves the joins as they were.
fn lay(control: Control, pattern: Pattern) {
  draft.try_rope(control, rope => {
    if pattern == rope.pattern { rope } else { rope.with_pattern(pattern) }
  })
}

view Slider(name: Str, low: Int, high: Int, amount: Int, shown: Str, hint: Str, on.slide: Int) {
  <label class="slider">
    <span>"{name} " <small>{hint}</small></span>
    <b>{shown}</b>
    <Range
      aria-label={name}
      aria-valuetext={shown}
      min={low}
      max={high}
      amount={amount}
      disabled={workshop.is_in_upkeep}
      on.slide={on.slide(value)}
      on.release={draft.end_gesture()}
    />
  </label>
}
