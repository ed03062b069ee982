import site
import ./controls { Presets, Settings }
import ./plate { Plate }
import ./workshop

const config = site.Config { base: "./" }

view Page() {
  <main class="dark">
    <header>
      <h1>"Sundials " <span>"for Other Worlds"</span></h1>
      <Presets/>
    </header>
    <div class="stage">
      <Plate engraving={workshop.engraved} motto="SINE SOLE SILEO"/>
    </div>
    <div class="settings"><Settings/></div>
  </main>
}
