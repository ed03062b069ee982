# Sundials for Other Worlds

Invent a planet, and the page grows the sundial that its sun needs. It follows the shadow of a pin's tip over a level plate, and engraves a curve for each hour and each month. Where a slow world's sun moves backward, the shadow's path turns red and a serpent rings it.

Pick a world, or move the sliders for its day, tilt and orbit and for the dial's place. Play the hours to watch a day pass, or the days to see the shadow walk round one hour's loop. You can write your own motto, zoom in, and save the plate as an SVG. The design is in the address, so a link shares it and Back undoes a change.

    stet run --watch    # serves it on port 8080
    stet prove --thorough
    stet test --thorough --scripts
    stet release        # writes the site to site/dist

It's written in Stet, whose pages are experimental. It has only been tried in Chromium.

## The rules it keeps

**Marks are made only when the sun lights the plate.** It's proved that a moment is dark just when the sun isn't above the horizon, that every mark is inside the rim, and that both ends of every cut are in sunlight. It's also proved that a spell gets a place for its serpent just when one of its moments is marked, and that the place is such a mark. Where the sun stands and where its shadow falls are only tested, against almanac figures and cases worked by hand.

**Curves break across darkness.** It's proved that a cut joins two samples just when they're neighbors on a curve and both are marked. That the samples are in order, and that no night hides between two of them, is only tested.

**Every sampled moment is counted exactly once, as marked, dark or off the plate.** That's proved of whatever samples the tally is given, even if two curves share a moment. That it's given every curve's samples is only tested.

**Crowded hour labels are thinned before their lines are.** It's proved that an hour loses its label just when a more important label is in its way, and that it loses its line just when, as well as that, a more important line runs beside it. No two labels that stay have boxes that overlap. The boxes are estimated from the letters. Ranking the hours, and measuring whether two boxes overlap or two lines run together, are only tested.

Finding the backward spells is only tested, against Mercury's and against a plain model that watches which way the sun moves. So is everything that the page draws or says.

## How it models a world

- The orbit is Kepler's ellipse, and its stretch is its eccentricity, up to 0.7. The planet spins the way it orbits, with a tilt of up to 85°. The sun is a point, and there's no air.
- Day length is given as solar days in a year, from ½ to 1,000. It goes by halves, so the sky repeats after one year or two.
- The year begins when the planet is nearest its sun, and has 12 equal months. The clock keeps local mean time. Longitude 0° is where it's noon as the first year begins.
- The hour and month curves hold for every longitude on the dial's latitude. On a slow world, any one dial sees only a few of those moments, so its shadow's own path is dotted in green. That's left out if it takes more than 12 days to repeat.
- The sun moves backward when it goes east round the pole. A spell that lasts less than a quarter of a degree of the orbit may be missed. One that the plate doesn't see is listed, but not engraved.
- The tally counts samples, so it isn't a measure of daylight. "Marked" means that the tip fell on the plate, even if that hour's line was then thinned out. The search for where a curve meets the rim adds one sample, its answer.

## The code

It's all in site/src, with the tests beside the code.

| Part | Files |
|-|-|
| The sky | world, orbit, instant, sky, spells |
| The rules | dial, curve, tally, thinning, reversal |
| The plate's layout | tracing, engraving, labels, point |
| Choices and wording | design, presets, mottoes, words |
| State | workshop has the design, and playback has the time |
| The picture | plate, field, ornaments, shadow, inks, paths |
| The page | app, controls, time_bar, orrery, spell_list, guide, keepsake |

The page uses Stet's look, icons, toasts, tooltips and extra/zoomable. It leaves extra/data_table, since the few spells are sentences with a button, and there's nothing to sort or filter.
