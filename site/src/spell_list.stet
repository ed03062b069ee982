// Lists the backward spells, and leads to where each can be seen.
import ./playback
import ./reversal { Reversal }
import ./spells { Spell }
import ./words
import ./workshop

pub view SpellList() {
  <section>
    <h2>"Backward spells"</h2>
    if workshop.engraved.reversals.is_empty() {
      <p class="faint">"This sun never turns back. Try a longer day, with more stretch or tilt."</p>
    }
    for at, reversal in workshop.engraved.reversals key at { <SpellRow reversal={reversal}/> }
  </section>
}

view SpellRow(reversal: Reversal) {
  live is_seen = reversal.serpent is not none
  live viewpoint = if @is_seen {
    some(workshop.dial.longitude)
  } else {
    reversal.viewpoint(workshop.dial)
  }

  <div class="spell" class.seen={@is_seen}>
    <p>
      <span class="when">{words.spell_times(workshop.current, reversal.spell)}</span>
      <small class="faint">{words.spell_story(workshop.dial.world, reversal)}</small>
    </p>
    if @viewpoint is some(longitude) {
      <button class="small" on.click={watch(reversal.spell, longitude)}>
        if @is_seen { "Watch" } else { "Go to {words.longitude(longitude)}" }
      </button>
    }
  </div>
}

fn watch(spell: Spell, longitude: F64) {
  var moved = copy workshop.current
  moved.set(:longitude, longitude)
  if moved != workshop.current { workshop.change_to(moved) }

  // This starts a little early, so that the shadow is seen to slow down and turn.
  playback.play_from(moved.dial.days_at(spell.start) - 0.02)
  Window.scroll_into_view("sundial")
}
