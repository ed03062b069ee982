# Sundials for Other Worlds

Invent a planet, and the page grows the sundial that its sun needs. It follows the shadow of a pin's tip over a level plate, and engraves a curve for each hour and each month. Where a slow world's sun moves backward, the shadow's path turns red and a serpent rings it.

Pick a world, or move the sliders for its day, tilt and orbit and for the dial's place. Play the hours to watch a day pass, or the days to see the shadow walk round one hour's loop. You can write your own motto, engrave an anniversary, zoom in, and save the plate as an SVG. The design is in the address, so a link shares it and Back undoes a change.

    stet run --watch    # serves it on port 8080
    stet prove --thorough
    stet test --thorough --scripts
    stet release        # writes the site to site/dist

It's written in Stet, whose pages are experimental. It has only been tried in Chromium.

## Reading the plate

To see an example, add its query to the page's address.

- **A slow world's curves serve every longitude.** If its sky repeats within 12 days, a note says so. The note points to the green path if that has a mark, and otherwise suggests another longitude, as at `?days=1&tilt=30&stretch=0&latitude=75`. If nothing is marked, there's no note, nor if the anniversary catches a graze of the rim that's too brief for the green path. The legend lists the green path only when it has a mark.
- **The tip "never lands" only if no minute of any day is on the plate,** and no serpent marks it there. If its visits are too brief for the green path, or leave the plate bare, that note or the notice over the plate says that it "only grazes the rim", with the same advice. Neither waits for Daylight.
- **An hour's line is dark from midwinter to midsummer,** and pale from midsummer to midwinter. The ink changes on the solstices' curves.
- **Numerals needn't go round in order,** so `?latitude=53` reads XI, IV, XII, V. A numeral is pale and italic when it stands in the ring, and its hour's line meets the rim under it in the pale ink of summer to winter. If the line meets the rim there twice, the nearer end counts. Every other numeral is dark and upright. The legend explains the pale ones when there are any.
- **Under 1° of tilt there are no seasons to tell apart,** so no month has a badge and no numeral is pale. The months' curves stay.
- **There an hour's line may be just a speck, so it gets a dark tick,** 12 mm long, which runs north and south and stops at the rim. It's centered on the mark that the numeral stands beside, or would if it had room. The legend explains ticks when there are any, and the saved SVG has them.
- **A line under the sliders says when the first year begins,** by this dial's own day and clock.
- **A dark sun whose depth rounds to 0° is said to be on the horizon.** The moment is still dark.
- **A listed spell with any minute on the plate has its serpent, red line and "Watch".** One with any lit minute is never called night. Its minutes are those that Daylight charts in red.
- **Serpents make way for each other.** A serpent rings the middle mark of its red stretch. If one from earlier in the list of spells is within a serpent's width, 88 mm, it moves to the nearest of its own marks that's clear of all those. If there's none, it stays.

Whatever Tab or Shift+Tab reaches is scrolled wholly into sight. If it's a setting, the page scrolls no farther than it must, so that the plate stays in sight too.

## The almanac of daylight

"Daylight", under the Clock and Day sliders, says when the sun rises and sets at this dial's own longitude, for every day on the Day slider. At `?longitude=90` the sun sets, and then comes back up in the southwest.

- **It goes by the clock's whole minutes,** in the planet's own hours. Each is on the plate, off the plate or dark, as the page shows with the sliders set to it. They aren't among the tally's moments, except on an anniversary, or where a spell's other samples would miss their light.
- **A sunrise is a lit minute after a dark one,** and a sunset is a dark minute after a lit one. Time runs on through midnight, and the last day runs into day 1.
- **The day that's showing lists all its sunrises and sunsets,** each with its compass point, and in red if the sun is moving backward. A day with none gives the next, if there ever is one. Every day has its time on the plate, off the plate and dark.
- **The records** are the count of sunrises, the longest daylight and the longest night. A tie goes to the one that begins first, from day 1 at 00:00. A sun that never rises or never sets has no records.
- **The chart** has the clock across and the days down, in the tally's colors, with a row for every day. A red line marks each backward spell, dashed if there are over 20 rows, and a dot follows the present moment.
- **Its buttons, and a click on the chart, pause on that day and minute.** They don't change the address.
- **The shadow stands on the whole minute that the Clock reads,** unless the hours are playing.
- **The almanac catches up within a second of a change of design,** or of the end of a drag. Until then it's dimmed and marked as out of date, and its buttons and chart do nothing.

## An anniversary

"Engrave this day" cuts a violet line along the path of the shadow's tip on the day that's showing, at this dial's own longitude, from 00:00 to the next midnight. `?anniversary=5` has one.

- **There's one at most.** A second replaces the first, and "Remove the anniversary" takes it away. Each is a step for Back, and neither affects playback.
- **It's kept in the address,** as a whole number from 1 to 1999, in digits. Anything else means none.
- **It stays through every change of design, and its line follows.** If the Day slider has too few days, it counts round from day 1 again, and the address keeps its number.
- **The line is one stroke, unless the tip leaves the plate and comes back that day.** The ticket asks for one stroke from the first mark to the last, but curves break across darkness, and that rule comes first. So each visit has a stroke of its own, out to the rim, as at `?longitude=70&anniversary=1`. The day's two midnights aren't joined.
- **The legend names the day that's engraved.** If the tip never lands that day, there's no line, and the legend says so.
- **It lies over the hours, months and solstices,** and under the green path, badges, spells and numerals. The saved SVG has it.
- **All its moments are in the tally,** even if none is marked. They're every minute of the day, with more between wherever the sun could go over 1° in a minute. The medallions keep clear of it, and no other line, numeral, badge or serpent moves for it.

## Limits

- **What comes and goes between two minutes isn't seen by the almanac,** whether it's a glimpse of the sun, a moment of dark or a backward spell.
- **It may count either way for "never lands", "off the plate" and "it's night here".** Those words go by the clock's whole minutes too.
- **"Go to" looks at 97 moments of a spell,** so it may be missing if other longitudes see only a brief graze of the rim.
- **The anniversary can miss such a glimpse too,** if the tip grazes the rim for less than a minute.
- **The slightest spells may be missed.** `?days=6&tilt=81&stretch=0.102&perihelion=202` says that the sun never turns back, though it does, by under a ten-thousandth of a degree.
- **Lines are compared at their marks.** They run together if they're within 14 mm at each one. With 96 hours and the shortest pin, a line that goes can be nearly 16 mm away between marks.
- **A line can cross a medallion,** with a short pin and a steep tilt, as at `?days=12&tilt=85&stretch=0.615&perihelion=228&latitude=38&longitude=118&pin=40`.
- **An hour that only grazes the rim may have no line,** and then isn't counted among those that reach the plate. That's hour 22 at `?days=365&tilt=74&stretch=0.174&perihelion=285&latitude=-30&pin=96`.
- **A month's badge can be hidden** by the pin or a spell's star. The pin covers badge 7 at `?days=3&tilt=85&stretch=0&perihelion=270&latitude=90&longitude=150&pin=79`.
- **In a high-contrast theme,** the chart's key loses its colors, and the tally's bar goes.
- **A very short window can't hold the plate,** as on a phone that's on its side. So when Tab reaches the plate itself, only part of it shows.
- **In a window 600 px high,** a day with many sunrises can push the plate's top edge out of sight beside the last buttons.
- **A motto is sized by its count of letters,** so more than about 30 emoji run off the ends of the band.

## The rules it keeps

The plate is made by *sampling* moments. A *mark* is a sampled moment when the tip is on the plate, and a *cut* is a straight line from one mark to the next.

These gaps are shared by the rules below:
- **The astronomy is only tested.** That's where the sun stands, where its shadow falls, and when it moves backward. The tests use almanac figures, Mercury's spells, cases worked by hand, and a plain model that watches which way the sun moves.
- **The proofs about the plate cover only the sampled moments,** and the clock's whole minutes where a rule names them. They say nothing of what the shadow does in between.
- **It's only tested that nothing is left off the plate.** That's every hour, month, solstice, spell and green path, each traced at its right time.
- **All that the page draws and says is only tested.** The proofs stop at the plate's layout and the almanac's figures, and don't rule out a panic. The tests read back each line, numeral, serpent and star, for the presets and for generated designs, and the glow on a crowded plate. They also Tab through the whole page, both ways, in six sizes of window.

**Marks are made only when the sun lights the plate.**
- Proved: A moment is dark just when the sun isn't above the horizon. Every mark of every curve is this dial's own shadow, in sunlight and inside the rim. Every cut begins and ends on such a mark, and a month's badge is on one of that month's marks.
- Only tested: That a sampled tip inside the rim is always marked.

**Curves break across darkness.**
- Proved: A cut joins two samples just when they're neighbors on a curve and both are marked. The pen that's given those cuts joins no other moments. An hour is traced at one time of day, and a date on one date. Hours, dates and the green path are traced as loops, so midnight and the new year don't break them. Spells and the anniversary aren't loops.
- Only tested: That the samples are in order and go round once, and that no night hides between two marks. The sun is over 4.8° up at any mark, and travels under 9.6° between samples, so it has no time to set and come back. The tests measure both on grids of worlds, and try moments within each cut on generated dials.

**Every sampled moment is counted exactly once, as marked, dark or off the plate.**
- Proved: The tally counts each sampled moment once, under the right heading, even if two curves share it. It counts nothing else.

**Crowded hour labels are thinned before their lines are.**
- Proved: Thinning takes an hour's numeral just when a more important numeral that stays is in its way. It takes the line as well just when a more important line that stays also runs beside it. On the finished plate, no two numerals' boxes overlap, and an hour is thinned only if another numeral is in its way. Looking up an hour's line, as the glow does, never finds one that was thinned out.
- Only tested: Which hours are more important, the size of a numeral's box, that boxes which are apart don't count as overlapping, and whether two lines run together. It's also only tested that the finished plate loses a line only beside one that stays.

**An hour's line is dark from midwinter to midsummer, and pale from midsummer to midwinter.**
- Proved: Tracing an hour samples it at both solstices.
- Only tested: That each cut has the ink of its season, to within half a millimeter of a solstice. The tests try both ends and the middle of every cut of an hour on generated dials.

**A numeral is pale just when it stands at the rim on the pale half of its own hour, with at least 1° of tilt.**
- Proved: A numeral is pale just when the tilt is at least 1°, it's in the ring, and the nearest end of its line that's under it is pale. Under 1°, there are still 12 months, and none has a badge.
- Only tested: Finding where a line meets the rim, which half of the year a cut is in, and that months get their badges from 1° up.

**Under 1° of tilt, an hour has a tick just when it has a line, and the tick is on one of its own marks.**
- Proved: An hour on the plate has a tick just when the tilt is under 1° and its line wasn't thinned out. The tick's middle is one of that hour's marks.
- Only tested: That it's the numeral's mark, and the tick's length, direction and stop at the rim.

**The page never points to a green path that isn't on the plate.**
- Proved: The check behind the note and the legend finds a green path just when that path has a mark. It suggests another longitude just when the green path and any anniversary have no mark, and some other curve has one.

**The page never says "never lands", or that a spell is off the plate or at night, when one of its own minutes shows otherwise.**
- Proved: A listed spell with a minute on the plate has a serpent, and isn't called off the plate or night. One with a lit minute isn't called night.
- Proved: If the search for a landing leaps over none, the note and the notice have "never lands" just when no minute of any day is on the plate and there's no serpent. Otherwise they have "only grazes the rim".
- Only tested: Which minutes are a spell's, and that the search leaps over no landing. The tests try every minute of generated slow worlds, and close in on the latitudes where the light is briefest.

**Every spell that the plate sees keeps its serpent, on one of its own marks.**
- Proved: A listed spell has a serpent just when it has a mark, and the serpent is on one of its marks. It's within 88 mm of an earlier serpent only if none of its marks is clear of them all. The search for a place leaves the middle mark only if that's crowded, and then takes the nearest clear one.
- Only tested: That a serpent fits in 88 mm, that the spells are listed in order, and that only earlier serpents make one move. It's also only tested that a spell with no serpent has a "Go to" button just when another longitude sees it.

**On the anniversary, the tip runs along the violet line whenever it's on the plate.**
- Proved: The plate has an anniversary just when a day was chosen, and it's that day, counted round the Day slider. Its curve samples every minute of that day, from 00:00 to the next midnight. The check behind the plate and the legend finds a line just when that curve has a mark.
- Only tested: That the line passes through each of those marks, keeps within half a millimeter of the tip between them, breaks only at the rim, and has nothing of another day. So are the address, the buttons, that the medallions keep clear, and that nothing else on the plate moves.

A sky can take 11 million minutes to repeat. So the almanac tries a minute, and then *leaps* over those in which the sun has no time to reach the horizon, nor the tip the rim. **The last two rules rest on no leap passing over a change, and that's only tested.** The tests try every minute of the presets, of a grid of extreme slow worlds, and of a day on each generated dial.

**The almanac never disagrees with the shadow: it counts each minute once, as what the page shows at that minute.**
- Proved: Each minute of a day counts once, as on the plate, off the plate or dark. If the leaps are safe, it counts as what the shadow does at that minute.
- Only tested: That the sliders lead to those same minutes, and that the chart draws each once in its own color.

**Sunrises and sunsets take turns all the way round, and none is missed or listed twice.**
- Proved: They're in order, no two share a minute, and they alternate, even from the last to the first. If the leaps are safe, the sunrises are just the lit minutes after dark ones, and the sunsets just the dark minutes after lit ones. "Next" is the first after the day, or else the first of all. A record is the longest of its kind, and the earliest of any that tie.
- Only tested: Picking out a day's list, counting the sunrises, the length of a daylight or a night, the compass points, and which minutes are backward.

## How it models a world

- The orbit is Kepler's ellipse, and its stretch is its eccentricity, up to 0.7. The planet spins the way it orbits, with a tilt of up to 85°. The sun is a point, and there's no air.
- Day length is given as solar days in a year, from ½ to 1,000. It goes by halves, so the sky repeats after one year or two. The slider stops at 23 of them, and the address takes any.
- The year begins when the planet is nearest its sun, and has 12 equal months. The clock keeps local mean time. Longitude 0° is where it's noon as the first year begins.
- The hour and month curves hold for every longitude on the dial's latitude. On a slow world, any one dial sees only a few of those moments, so its shadow's own path is dotted in green. That's left out if it takes more than 12 days to repeat.
- The sun moves backward when it goes east round the pole. A spell that lasts less than a quarter of a degree of the orbit may be missed. One that the plate doesn't see is listed, but not engraved.
- The tally counts samples, so it isn't a measure of daylight. The almanac is. "Marked" means that the tip fell on the plate, even if that hour's line was then thinned out. The search for where a curve meets the rim adds one sample, its answer.

## The code

It's all in site/src, with the tests beside the code. read_back.tests has the helpers that read a drawing back, and anniversary_page.tests and hour_ticks.tests try the anniversary and the ticks on the page.

| Part | Files |
|-|-|
| The sky | world, orbit, instant, sky, spells |
| The rules | dial, curve, tally, thinning, reversal |
| The plate's layout | tracing, anniversary, engraving, labels, point |
| The almanac | leaps, runs, landing, almanac, chart |
| Choices and wording | design, presets, mottoes, words |
| State | workshop has the design, the motto and the anniversary's day, playback has the time, and daylight has the latest almanac |
| The picture | plate, field, ornaments, shadow, inks, paths |
| The page | app, controls, time_bar, daylight, daylight_chart, orrery, spell_list, guide, keepsake, tabbing |

The page uses Stet's look, icons, toasts, tooltips and extra/zoomable. It leaves extra/data_table, since the few spells and sunrises are sentences with a button, and there's nothing to sort or filter. Stet has no part for charts here, so the almanac's is plain SVG.
