import site
import extra/zoomable { Zoomable }
import widgets/tooltips
import ./controls { Presets, Settings }
import ./orrery { Orrery }
import ./plate { Plate }
import ./shadow { Shadow }
import ./spell_list { SpellList }
import ./time_bar { TimeBar }
import ./workshop

const config = site.Config { base: "./" }

view Page() {
  <main class="dark">
    <header>
      <h1>"Sundials " <span>"for Other Worlds"</span></h1>
      <Presets/>
    </header>
    <div class="stage" id="stage">
      <Zoomable label="The sundial">
        <div class="dial">
          <Plate engraving={workshop.engraved} motto="SINE SOLE SILEO"/>
          <Shadow/>
        </div>
      </Zoomable>
      <TimeBar/>
    </div>
    <div class="settings"><Settings/></div>
    <div class="almanac">
      <Orrery/>
      <SpellList/>
    </div>
    <tooltips.Tooltips/>
  </main>
}
