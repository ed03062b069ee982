import site
import extra/zoomable { Zoomable }
import widgets/toasts
import widgets/tooltips
import ./controls { Presets, Settings }
import ./daylight { Daylight }
import ./guide { Account, Legend }
import ./keepsake { Keepsake }
import ./notices
import ./orrery { Orrery }
import ./plate { Plate }
import ./shadow { Shadow }
import ./spell_list { SpellList }
import ./tabbing
import ./time_bar { TimeBar }
import ./words
import ./workshop

const config = site.Config { base: "./" }

view Page() {
  <main
    class="dark"
    on.keydown={tabbing.key_pressed(event.key)}
    on.pointerdown={tabbing.pointer_pressed()}
    on.focusin={tabbing.focus_moved()}
  >
    <header>
      <h1>"Sundials " <span>"for Other Worlds"</span></h1>
      <p class="faint">"Invent a planet, and grow the dial its sun needs."</p>
      <Presets/>
    </header>
    <div class="stage"><Sundial/><TimeBar/><Daylight/></div>
    <div class="settings"><Settings/><Keepsake/></div>
    <div class="commentary"><Orrery/><SpellList/><Legend/><Account/></div>
    <tooltips.Tooltips/>
    <toasts.ToastList/>
  </main>
}

view Sundial() {
  live why_bare = notices.why_bare(workshop.engraved)

  <div id="sundial">
    <Zoomable label="The sundial">
      // A new key starts the animation that grows the curves.
      <div class="dial" key={workshop.fresh_starts}>
        <Plate engraving={workshop.engraved} motto={workshop.motto}/>
        <Shadow/>
      </div>
    </Zoomable>
    if @why_bare is some(miss) {
      <p class="bare-plate" role="status">{words.bare_plate_notice(miss)}</p>
    }
  </div>
}
