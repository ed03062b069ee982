// The orbit from above, with the planet on it, and a sentence on what the sun is doing.
import ./inks
import ./instant { months_in_year }
import ./orbit
import ./ornaments
import ./paths
import ./playback
import ./point { Point }
import ./spells { Spell }
import ./words
import ./workshop
import ./world { Stretch }

const long_radius = 100.0

pub view Orrery() {
  live stretch = workshop.dial.world.stretch
  live yearly_spells = spells.find(workshop.dial.world)
  live is_backward = @yearly_spells.any(spell => spell.covers(playback.now.year_part()))
  live planet = place_at(@stretch, playback.now.year_part())

  <section>
    <h2>"Just now"</h2>
    <div class="orrery">
      <svg
        viewBox="-115 -115 230 230"
        role="img"
        aria-label="The planet on its orbit, with a dot for each month"
      >
        <Track stretch={@stretch} backward={@yearly_spells}/>
        <circle class="planet" cx={@planet.x.to_fixed(1)} cy={@planet.y.to_fixed(1)} r="9"/>
      </svg>
      <p>
        <span class="sun-report">{words.sun_report(playback.sun, playback.fate)}</span>
        if @is_backward { <strong>"It's moving backward!"</strong> }
      </p>
    </div>
  </section>
}

view Track(stretch: Stretch, backward: [Spell]) {
  <ellipse class="track" rx={long_radius} ry={short_radius(stretch)}/>
  for at, spell in backward key at {
    times = List.filled_by(41, i => spell.start + spell.length() * F64(i) / 40.0)
    <path class="backward-arc" d={paths.open(times.map(years => place_at(stretch, years)))}/>
  }
  for month in 0..months_in_year {
    place = place_at(stretch, F64(month) / F64(months_in_year))
    <circle cx={place.x} cy={place.y} r="3" fill={inks.ivory}/>
  }
  <path
    transform="translate({long_radius * stretch} 0)"
    d={ornaments.star(12, 18.0, 10.0)}
    fill={inks.gold}
  />
}

fn short_radius(stretch: Stretch) -> F64 { long_radius * (1.0 - stretch * stretch).sqrt() }

fn place_at(stretch: Stretch, years: F64) -> Point {
  angle = orbit.eccentric_anomaly(stretch, years)
  Point { x: long_radius * angle.cos(), y: -short_radius(stretch) * angle.sin() }
}
