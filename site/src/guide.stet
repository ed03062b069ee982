// Explains the plate's lines, and accounts for the moments behind them.
import ./inks
import ./notices
import ./ornaments { Serpent }
import ./words
import ./workshop

pub view Legend() {
  live trail_note = notices.trail_note(workshop.engraved)

  <section>
    <h2>"Reading the plate"</h2>
    <p class="faint">
      "The shadow's tip lies where the curve for the hour crosses the curve for the date."
    </p>
    if @trail_note is some(note) { <p class="trail-note faint">{words.trail_note(note)}</p> }
    <ul class="legend">
      <Key meaning="An hour, from winter to summer">
        <path d="M-15,0H15" stroke={inks.ink} stroke-width="2"/>
      </Key>
      <Key meaning="That hour, from summer to winter">
        <path d="M-15,0H15" stroke={inks.pale_ink} stroke-width="2"/>
      </Key>
      if workshop.engraved.hour_lines.any(line => line.tick(workshop.dial) is not none) {
        <Key meaning="A tick marks each hour, since with so little tilt its line can be hard to see">
          <path d="M-15,0H15" stroke={inks.blue} stroke-width="3"/>
          <path d="M0,-7V7" stroke={inks.ink} stroke-width="2"/>
        </Key>
      }
      if workshop.engraved.hour_lines.any(
        line => line.detail == :labeled and line.is_numeral_pale
      ) {
        <Key meaning="A pale, italic numeral stands where its hour's summer-to-winter half meets the rim">
          <text class="pale-numeral" y="6" fill={inks.pale_ink}>"IV"</text>
        </Key>
      }
      <Key meaning="A month's start, or in bold a solstice">
        <path d="M-15,-4H15" stroke={inks.blue}/>
        <path d="M-15,3H15" stroke={inks.blue} stroke-width="3"/>
      </Key>
      if workshop.engraved.anniversary is some(line) {
        if line.curve.reaches_plate() {
          <Key meaning="Your anniversary, day {line.day}">
            <path d="M-15,0H15" stroke={inks.violet} stroke-width="4"/>
          </Key>
        } else {
          <li>"On day {line.day}, your anniversary, the shadow's tip never lands on the plate."</li>
        }
      }
      if @trail_note == :on_plate {
        <Key meaning="The shadow's own path, day by day">
          <path
            d="M-14,0H15"
            stroke={inks.green}
            stroke-width="4"
            stroke-linecap="round"
            stroke-dasharray="0 7"
          />
        </Key>
      }
      if workshop.engraved.has_serpent() {
        <Key meaning="The sun moving backward">
          <g transform="scale(0.22)"><Serpent/></g>
          <path d="M-15,0H15" stroke={inks.red} stroke-width="2.5"/>
        </Key>
      }
    </ul>
  </section>
}

view Key(meaning: Str, children: view()) {
  <li>
    <svg viewBox="-20 -12 40 24" aria-hidden="true" style.background-color={inks.ivory}>
      children()
    </svg>
    {meaning}
  </li>
}

pub view Account() {
  live tally = workshop.engraved.tally

  <section>
    <h2 class="sampled">"{@tally.total().with_commas()} moments sampled"</h2>
    <div class="shares" aria-hidden="true">
      <div class="is-marked" style.flex-grow={@tally.marked}></div>
      <div class="is-off" style.flex-grow={@tally.off_plate}></div>
      <div class="is-dark" style.flex-grow={@tally.dark}></div>
    </div>
    <dl class="tally">
      <div class="is-marked"><dt>"Marked"</dt><dd>{@tally.marked.with_commas()}</dd></div>
      <div class="is-off"><dt>"Off the plate"</dt><dd>{@tally.off_plate.with_commas()}</dd></div>
      <div class="is-dark"><dt>"Dark"</dt><dd>{@tally.dark.with_commas()}</dd></div>
    </dl>
    <p class="thinned faint">
      {words.thinning_report(workshop.engraved.hour_lines.map(line => line.detail))}
    </p>
  </section>
}
