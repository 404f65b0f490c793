// What each year of an upkeep has cost.
import widgets/dialog
import ../rules/wear { last_year }
import ../tending
import ../workshop
import ./once_button { OnceButton }

action ask_to_give_up() {
  skip if running

  detail = "Its years will be forgotten, and you'll have year 1's design on the bench."
  is_sure = await dialog.confirm(
    "Give up this bridge?",
    detail: detail,
    accept: "Give it up",
    decline: "Carry on",
    is_destructive: true,
  )
  if is_sure { tending.give_up() }
}

pub view Years() {
  <section class="panel years" aria-label="Upkeep" tabindex="-1">
    <header>
      <h2>"Year {workshop.wear.year} of {last_year}"</h2>

      // Each year that's left is forgotten, so a double click mustn't leave two.
      <OnceButton
        class="small"
        disabled={workshop.wear.year < 3 or tending.is_finished}
        on.press={tending.back_a_year()}
      >
        "Back a year"
      </OnceButton>
      <button class="small" disabled={tending.is_finished} on.click={ask_to_give_up()}>
        "Give up"
      </button>
    </header>
    <dl aria-label="Bundles in each year">
      for index in 0..last_year {
        <div class.now={index + 1 == workshop.wear.year}>
          <dt><span class="sr-only">"Year "</span>"{index + 1}"</dt>
          <dd>
            if tending.spent.get(index) is some(bundles) { "{bundles}" } else { "–" }
          </dd>
        </div>
      }
      <div class="total"><dt>"Total"</dt><dd>"{tending.spent.sum()}"</dd></div>
    </dl>
  </section>
}
