// How to play.
import widgets/dialog

pub view Help() {
  var is_open = false

  <button class="small" on.click={@is_open = true}>"How to play"</button>
  if @is_open {
    <dialog.Dialog class="help" aria-label="How rope holds" on.close={@is_open = false}>
      <header>
        <h2>"How rope holds"</h2>
        <button class="ghost" on.click={@is_open = false}>"Close"</button>
      </header>
      <p>
        "Get everyone across on as few bundles of grass as you can. Both cables have to hold, and "
        "each try at a new bridge starts with the village's whole stock."
      </p>
      <dl>
        <dt>"Strands, cords and cables"</dt>
        <dd>
          "Three strands twist into a cord, and cords lie in a ring to make a cable. A length of "
          "cord is about 8 m at most, so it has to be joined."
        </dd>
        <dt>"Joins"</dt>
        <dd>
          "A join grips by its overlap and its twist. It's weaker than plain cord, but it leans on "
          "the unjoined cords beside it, so stagger them. The Overlap and Stagger sliders lay all "
          "of a cable's joins afresh. After that, drag any that you like. A spare one stays "
          "until you pick it and press Remove or Delete."
        </dd>
        <dt>"Adding a join"</dt>
        <dd>
          "Double-click or double-tap a cord to put a join over that spot, as where the grass is "
          "thin. It has the Overlap slider's overlap, and needs half a metre of unjoined cord on "
          "each side. Or pick a join and press Add a join, or the A key, to put one in the middle "
          "of that cord's longest unjoined stretch."
        </dd>
        <dt>"Sag"</dt>
        <dd>
          "A slack cable is pulled less hard. But it takes more cord, it may be too steep to walk, "
          "and where it dips into the spray it's weak and slippery."
        </dd>
        <dt>"Breaks"</dt>
        <dd>
          "A broken strand's load passes to its own cord and the nearest surviving cord on each "
          "side. If they can take it, the bridge holds, so a little red on the chart may be worth "
          "the risk."
        </dd>
        <dt>"Tassels"</dt>
        <dd>
          "The figures under your count of bundles are the most that earn one, two and three "
          "tassels, if the bridge holds."
        </dd>
        <dt>"Seven years"</dt>
        <dd>
          "When a bridge holds, Keep it standing makes that year 1, and the same party crosses "
          "every year. Each year of age takes a tenth of a cord's first strength and grip, and a "
          "broken strand stays broken. So spare strength isn't wasted."
        </dd>
        <dt>"Renewing"</dt>
        <dd>
          "Switch on the cords to renew, in either cable. They're made whole and new, and only "
          "their joins can be changed or added to. They come out of that year's harvest, and none of it "
          "carries over, so don't let them all grow old together. A collapse costs nothing, and "
          "Back a year lets you plan again. When year 7 holds, the gorge's tab keeps your lowest "
          "total."
        </dd>
      </dl>
      <p class="credit">
        "Inspired by the Quechua communities of Peru who gather each year to renew the Q'eswachaka "
        "bridge. The places and numbers here are made up."
      </p>
    </dialog.Dialog>
  }
}
