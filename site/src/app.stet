import site
import extra/zoomable { Zoomable }
import widgets/toasts
import widgets/tooltips
import ./controls { Presets, Settings }
import ./daylight { Daylight }
import ./guide { Account, Legend }
import ./keepsake { Keepsake }
import ./orrery { Orrery }
import ./plate { Plate }
import ./shadow { Shadow }
import ./spell_list { SpellList }
import ./time_bar { TimeBar }
import ./workshop

const config = site.Config { base: "./" }

view Page() {
  <main class="dark">
    <header>
      <h1>"Sundials " <span>"for Other Worlds"</span></h1>
      <p class="faint">"Invent a planet, and grow the dial its sun needs."</p>
      <Presets/>
    </header>
    <div class="stage"><Sundial/><TimeBar/><Daylight/></div>
    <div class="settings"><Settings/><Keepsake/></div>
    <div class="almanac"><Orrery/><SpellList/><Legend/><Account/></div>
    <tooltips.Tooltips/>
    <toasts.ToastList/>
  </main>
}

view Sundial() {
  <div id="sundial">
    <Zoomable label="The sundial">
      // A new key starts the animation that grows the curves.
      <div class="dial" key={workshop.fresh_starts}>
        <Plate engraving={workshop.engraved} motto={workshop.motto}/>
        <Shadow/>
      </div>
    </Zoomable>
    if workshop.engraved.tally.marked == 0 {
      <p class="bare-plate" role="status">
        "The sun stays so low here that the shadow's tip never lands on the plate. "
        "Try a shorter pin, more tilt, or a latitude nearer the equator."
      </p>
    }
  </div>
}
