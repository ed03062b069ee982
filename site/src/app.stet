import site
import extra/zoomable { Zoomable }
import widgets/toasts
import widgets/tooltips
import ./controls { Presets, Settings }
import ./guide { Account, Legend }
import ./keepsake { Keepsake }
import ./orrery { Orrery }
import ./plate { Plate }
import ./shadow { Shadow }
import ./spell_list { SpellList }
import ./time_bar { TimeBar }
import ./workshop

const config = site.Config { base: "./" }

view Page() {
  <main class="dark">
    <header>
      <h1>"Sundials " <span>"for Other Worlds"</span></h1>
      <Presets/>
    </header>
    <div class="stage" id="stage">
      <Zoomable label="The sundial">
        <div class="dial">
          <Plate engraving={workshop.engraved} motto={workshop.motto}/>
          <Shadow/>
        </div>
      </Zoomable>
      if workshop.engraved.tally.marked == 0 {
        <p class="bare-plate" role="status">
          "The sun stays so low here that the shadow's tip never lands on the plate. "
          "Try a shorter pin, more tilt, or a latitude nearer the equator."
        </p>
      }
      <TimeBar/>
    </div>
    <div class="settings"><Settings/><Keepsake/></div>
    <div class="almanac">
      <Orrery/>
      <SpellList/>
      <Legend/>
      <Account/>
    </div>
    <tooltips.Tooltips/>
    <toasts.ToastList/>
  </main>
}
