# Sundials for Other Worlds

Invent a planet, and the page grows the sundial that its sun needs. It follows the shadow of a pin's tip over a level plate, and engraves a curve for each hour and each month. Where a slow world's sun moves backward, the shadow's path turns red and a serpent rings it.

Pick a world, or move the sliders for its day, tilt and orbit and for the dial's place. Play the hours to watch a day pass, or the days to see the shadow walk round one hour's loop. You can write your own motto, engrave an anniversary, zoom in, and save the plate as an SVG. The design is in the address, so a link shares it and Back undoes a change.

    stet run --watch    # serves it on port 8080
    stet prove --thorough
    stet test --thorough --scripts
    stet release        # writes the site to site/dist

It's written in Stet, whose pages are experimental. It has only been tried in Chromium.

## Reading the plate

To see an example, add its query to the page's address.

- **A slow world's curves serve every longitude.** If its sky repeats within 12 days, a note says so. The note points to the green path if that has a mark, and otherwise suggests another longitude, as at `?days=1&tilt=30&stretch=0&latitude=75`. If nothing is marked, there's no note, nor if the anniversary catches a graze of the rim that's too brief for the green path. The legend lists the green path only when it has a mark.
- **Numerals needn't go round in order,** so `?latitude=53` reads XI, IV, XII, V. A numeral is pale and italic when it stands in the ring, and its hour's line meets the rim under it in the pale ink of summer to winter. If the line meets the rim there twice, the nearer end counts. Every other numeral is dark and upright. The legend explains the pale ones when there are any.
- **Under 1° of tilt there are no seasons to tell apart,** so no month has a badge and no numeral is pale. The months' curves stay.
- **A line under the sliders says when the first year begins,** by this dial's own day and clock.
- **A dark sun whose depth rounds to 0° is said to be on the horizon.** The moment is still dark.
- **Serpents make way for each other.** A serpent rings the middle mark of its red stretch. If one from earlier in the list of spells is within a serpent's width, 88 mm, it moves to the nearest of its own marks that's clear of all those. If there's none, it stays.

## The almanac of daylight

"Daylight", under the Clock and Day sliders, says when the sun rises and sets at this dial's own longitude, for every day on the Day slider. At `?longitude=90` the sun sets, and then comes back up in the southwest.

- **It goes by the clock's whole minutes,** in the planet's own hours. Each is on the plate, off the plate or dark, as the page shows with the sliders set to it. They aren't among the tally's moments, except on an anniversary.
- **A sunrise is a lit minute after a dark one,** and a sunset is a dark minute after a lit one. Time runs on through midnight, and the last day runs into day 1.
- **The day that's showing lists all its sunrises and sunsets,** each with its compass point, and in red if the sun is moving backward. A day with none gives the next, if there ever is one. Every day has its time on the plate, off the plate and dark.
- **The records** are the count of sunrises, the longest daylight and the longest night. A tie goes to the one that begins first, from day 1 at 00:00. A sun that never rises or never sets has no records.
- **The chart** has the clock across and the days down, in the tally's colors, with a row for every day. A red line marks each backward spell, dashed if there are over 20 rows, and a dot follows the present moment.
- **Its buttons, and a click on the chart, pause on that day and minute.** They don't change the address.
- **The shadow stands on the whole minute that the Clock reads,** unless the hours are playing.
- **The almanac catches up within a second of a change of design,** or of the end of a drag. Until then it's dimmed and marked as out of date, and its buttons and chart do nothing.

## An anniversary

"Engrave this day" cuts a violet line along the path of the shadow's tip on the day that's showing, at this dial's own longitude, from 00:00 to the next midnight. `?anniversary=5` has one.

- **There's one at most.** A second replaces the first, and "Remove the anniversary" takes it away. Each is a step for Back, and neither affects playback.
- **It's kept in the address,** as a whole number from 1 to 1999, in digits. Anything else means none.
- **It stays through every change of design, and its line follows.** If the Day slider has too few days, it counts round from day 1 again, and the address keeps its number.
- **The line is one stroke, unless the tip leaves the plate and comes back that day.** The ticket asks for one stroke from the first mark to the last, but curves break across darkness, and that rule comes first. So each visit has a stroke of its own, out to the rim, as at `?longitude=70&anniversary=1`. The day's two midnights aren't joined.
- **The legend names the day that's engraved.** If the tip never lands that day, there's no line, and the legend says so.
- **It lies over the hours, months and solstices,** and under the green path, badges, spells and numerals. The saved SVG has it.
- **All its moments are in the tally,** even if none is marked. They're every minute of the day, with more between wherever the sun could go over 1° in a minute. The medallions keep clear of it, and no other line, numeral, badge or serpent moves for it.

## Limits

- **What comes and goes between two minutes isn't seen by the almanac,** whether it's a glimpse of the sun, a moment of dark or a backward spell.
- **The anniversary can miss such a glimpse too,** if the tip grazes the rim for less than a minute.
- **The slightest spells may be missed.** `?days=6&tilt=81&stretch=0.102&perihelion=202` says that the sun never turns back, though it does, by under a ten-thousandth of a degree.
- **Lines are compared at their marks.** They run together if they're within 14 mm at each one. With 96 hours and the shortest pin, a line that goes can be nearly 16 mm away between marks.
- **A motto is sized by its count of letters,** so more than about 30 emoji run off the ends of the band.

## The rules it keeps

The proofs cover calls that return, and reach as far as the laid-out plate, the pen's moves and the almanac's figures. None covers a view.

**Marks are made only when the sun lights the plate.**
- Proved: A moment is dark just when the sun isn't above the horizon. Every hour, month, solstice, spell, green path and anniversary on a plate comes from that dial's own shadow, so its marks, and both ends of its cuts, are in sunlight and inside the rim. A month's badge is on one of its marks.
- Only tested: Where the sun stands, where its shadow falls, and that a tip inside the rim is always marked. The tests use almanac figures and cases worked by hand. They also check that a sun exactly on the horizon is dark.

**Curves break across darkness.**
- Proved: A cut joins two samples just when they're neighbors on a curve and both are marked. Hours, dates and the green path are traced as loops, so the new year and midnight don't break them, and spells and anniversaries aren't. An hour's curve keeps to one time of day, and a date's to one date. The pen joins just the moments that the cuts it's given join.
- Only tested: That the samples are in order and go round once, and that no night hides between two of them. The sun is over 4.8° up at any mark, and travels under 9.6° between samples, so it has no time to set and come back. That travel is measured at each hundredth of stretch, for an hour, a date and every day length that has a green path. For spells, it's measured on a grid of worlds up to the fastest that has any. For an anniversary it's about 1° at most, on a grid of worlds and hours. On generated dials, seven moments within each cut are tried as well.

**Every sampled moment is counted exactly once, as marked, dark or off the plate.**
- Proved: The plate's tally counts each moment of its traced hours, months, solstices, spells, green path and anniversary once, under its own fate, even if two curves share it. It counts nothing else.
- Only tested: That every hour, month and solstice is traced, at its right time.

**Crowded hour labels are thinned before their lines are.**
- Proved: Thinning takes an hour's label just when a more important label that stays is in its way. It takes the line too just when a more important line that stays also runs beside it. On the finished plate, only thinning drops an hour that has a mark, an hour is thinned only if a numeral that stays is in its way, and no two numerals that stay have boxes that overlap. Looking up an hour's line, as the glow does, never finds one that was thinned out.
- Only tested: Ranking the hours, estimating a box from its letters, that boxes which are apart aren't taken to overlap, and measuring whether two lines run together. That's measured at each mark of the line that would go. It's also only tested that the finished plate loses a line only beside one that stays.

**A numeral is pale just when it stands at the rim on the pale half of its own hour, with at least 1° of tilt.**
- Proved: On the finished plate, a numeral is pale just when the tilt is at least 1°, it's in the ring, and the nearest end of its own line that's under it belongs to a pale cut. Under 1°, all 12 months are there and none has a badge.
- Only tested: Finding a line's ends, that they're at the rim, and which half of the year a cut is in. The tests compare the inks with a plain model on generated dials. It's also only tested that months get their badges from 1° up.

**The page never points to a green path that isn't on the plate.**
- Proved: The answer that the note and the legend both go by says that the green path is on the plate just when it has a mark. It says that the tip never lands just when neither that path nor any anniversary has a mark, and the tally has one.
- Only tested: That the note and the legend follow that answer, and that a path with a mark is drawn.

**Every spell that the plate sees keeps its serpent, on one of its own marks.**
- Proved: A spell gets a place for its serpent just when one of its moments is marked, and the place is such a mark. It's within 88 mm of an earlier serpent only if each of its marks is within 88 mm of one. The search for a place leaves the middle mark only if that's crowded, and then takes the nearest clear one.
- Only tested: That a drawn serpent is no taller or wider than 88 mm, that the spells are listed in order, and that only earlier serpents make one move.

**On the anniversary, the tip runs along the violet line whenever it's on the plate.**
- Proved: The plate has an anniversary just when a day was chosen, and it's that day, counted round the Day slider. Its curve has what the shadow does at every minute of that day, from 00:00 to the next midnight. The answer that the plate and the legend both go by says that there's a line just when the curve has a mark.
- Only tested: That the curve has no moment of another day, that each of those marks is on a cut, that the tip is within half a millimeter of a cut halfway along it, and that the line only breaks at the rim. So are reading the address, the buttons, the drawing and the legend, that the medallions keep clear, and that the rest of the layout doesn't change.

**The almanac never disagrees with the shadow: it counts each minute once, as what the page shows at that minute.**

A sky can take 11 million minutes to repeat. So the almanac tries a minute, and then leaps over those in which the sun has no time to reach the horizon, nor the tip the rim.
- Proved: Every minute of every day is in just one run of on the plate, off the plate or dark, and a day's three times count its minutes in those runs. If no leap passes over a change, each minute's run is what the shadow does at that minute.
- Only tested: That no leap passes over a change. The tests try every minute of the presets, of a grid of extreme slow worlds, and of a day on each generated dial. It's also only tested that the sliders lead to those same minutes, and that the chart draws each once in its own color.

**Sunrises and sunsets take turns all the way round, and none is missed or listed twice.**
- Proved: They're in order, no two share a minute, and they alternate, even from the last to the first. If no leap passes over a change, the sunrises are just the lit minutes after dark ones, and the sunsets just the dark minutes after lit ones. "Next" is the first after the day, or else the first of all. A record is the longest of its kind, and the earliest of any that tie.
- Only tested: The leaps, picking out a day's list, counting the sunrises, and measuring a daylight or a night. The tests compare them with a plain model that tries every minute. Compass points and which minutes are backward are only tested too.

**The page draws what was laid out.** That's only tested. For the presets and for generated designs, the tests read back every line, numeral, serpent and star in the field, and each numeral's ink, and compare them with the layout. On a crowded plate, they read back the glow at each hour.

Finding the backward spells is only tested, against Mercury's and against a plain model that watches which way the sun moves. So is everything that the page says, and that a spell which the plate doesn't see has a "Go to" button just when another longitude does.

## How it models a world

- The orbit is Kepler's ellipse, and its stretch is its eccentricity, up to 0.7. The planet spins the way it orbits, with a tilt of up to 85°. The sun is a point, and there's no air.
- Day length is given as solar days in a year, from ½ to 1,000. It goes by halves, so the sky repeats after one year or two. The slider stops at 23 of them, and the address takes any.
- The year begins when the planet is nearest its sun, and has 12 equal months. The clock keeps local mean time. Longitude 0° is where it's noon as the first year begins.
- The hour and month curves hold for every longitude on the dial's latitude. On a slow world, any one dial sees only a few of those moments, so its shadow's own path is dotted in green. That's left out if it takes more than 12 days to repeat.
- The sun moves backward when it goes east round the pole. A spell that lasts less than a quarter of a degree of the orbit may be missed. One that the plate doesn't see is listed, but not engraved.
- The tally counts samples, so it isn't a measure of daylight. The almanac is. "Marked" means that the tip fell on the plate, even if that hour's line was then thinned out. The search for where a curve meets the rim adds one sample, its answer.

## The code

It's all in site/src, with the tests beside the code. read_back.tests has the helpers that read a drawing back, and anniversary_page.tests tries the anniversary on the page.

| Part | Files |
|-|-|
| The sky | world, orbit, instant, sky, spells |
| The rules | dial, curve, tally, thinning, reversal |
| The plate's layout | tracing, anniversary, engraving, labels, point |
| The almanac | leaps, runs, almanac, chart |
| Choices and wording | design, presets, mottoes, words |
| State | workshop has the design, the motto and the anniversary's day, playback has the time, and daylight has the latest almanac |
| The picture | plate, field, ornaments, shadow, inks, paths |
| The page | app, controls, time_bar, daylight, daylight_chart, orrery, spell_list, guide, keepsake |

The page uses Stet's look, icons, toasts, tooltips and extra/zoomable. It leaves extra/data_table, since the few spells and sunrises are sentences with a button, and there's nothing to sort or filter. Stet has no part for charts here, so the almanac's is plain SVG.
