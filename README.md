# Sundials for Other Worlds

This page lets you invent a planet, and grows the sundial that its sun needs. It follows the shadow of a pin's tip over a level plate, and engraves a curve for each hour and each month. On a slow world the sun can move backward for a spell, and a serpent marks the place.

## Make a dial

Run this in the project's folder, and open http://127.0.0.1:8080.

    stet run --watch

Click "Earth", drag "Day length" to "2 days a year", and set "Orbit stretch" to 0.5. Or go straight there:

    http://127.0.0.1:8080/?days=2&tilt=23.4&stretch=0.5&perihelion=283&latitude=42&pin=110

You'll see a round plate with brown curves for the hours, blue ones for the months, and the motto "Etiam sol retro cedit". A dotted green path shows where this dial's own shadow goes. Part of it is red and ringed by a serpent, since the sun turns back on day 1 from 10:15 to 13:26. Click "Watch" to see that happen.

Play the hours to watch a day pass, or the days to see the shadow walk round one hour's loop. You can also write your own motto, engrave an anniversary, zoom in, and save the plate as an SVG. The design is in the address, so a link shares it and Back undoes a change. To see any of the designs below, add its query to the page's address.

## How it models a world

- The orbit is Kepler's ellipse, and its stretch is its eccentricity, up to 0.7. The planet spins the way it orbits, with a tilt of up to 85°. The sun is a point, and there's no air. It moves backward when it goes east round the pole.
- Day length is given as solar days in a year, from ½ to 1,000. It goes by halves, so the sky repeats after one year or two. The slider stops at 23 of those lengths, and the address takes any.
- The year begins when the planet is nearest its sun, and has 12 equal months. The clock keeps local mean time, in the planet's own hours. Longitude 0° is where it's noon as the first year begins.

## The rules, proved and tested

The plate is made by *sampling* moments. A *mark* is a sampled moment when the tip is on the plate, and a *cut* is a straight line from one mark to the next.

A proved rule holds for every design. But the proofs stop at the plate's layout and the almanac's figures, and don't rule out a panic. They cover the sampled moments, and the clock's whole minutes where a rule names them, and nothing in between. So these four things are only tested, for every rule below:

- **The astronomy** says where the sun stands, where its shadow falls, and when it moves backward. The tests use published figures, Mercury's spells, cases worked by hand, and a plain model that watches the sun.
- **Nothing is left off the plate,** and every hour, month, solstice, spell and green path is traced at its right time.
- **The page draws and says what was worked out.** The tests read back each line, numeral, serpent and star, for the presets and for generated designs, and the glow on a crowded plate.
- **A leap passes over no change of light.** A sky can take 11 million minutes to repeat, so a search *leaps* over those in which the sun has no time to reach the horizon, nor the tip the rim. The tests try every minute of the presets, of extreme and generated slow worlds, and of a day on each generated dial. They also close in on the latitudes where the light is briefest.

### Marks, curves and the tally

These are proved:
- A moment is dark just when the sun isn't above the horizon. Every mark is this dial's own shadow, in sunlight and inside the rim.
- Curves break across darkness. A cut joins two samples just when they're neighbors on a curve and both are marked, and the pen joins no other moments.
- An hour is traced at one time of day, and a date on one date. Hours, dates and the green path are loops, so midnight and the new year don't break them. Spells and the anniversary aren't loops.
- The tally counts each sampled moment once, as marked, dark or off the plate, even if two curves share it. It counts nothing else, so it isn't a measure of daylight. A mark counts even if its hour's line is then thinned out.

These are only tested:
- A sampled tip inside the rim is always marked, and a curve's samples are in order and go round once. The search for where a curve meets the rim adds one sample, its answer.
- No night hides between two marks. The sun is over 4.8° up at any mark, and travels under 9.6° between samples, so it has no time to set and come back.

### Hours and months

These are proved:
- Crowded numerals are thinned before their lines are. Thinning takes an hour's numeral just when a more important one that stays is in its way. It takes the line too just when a more important line that stays also runs beside it.
- On the finished plate, no two numerals' boxes overlap, and an hour is thinned only if another numeral is in its way. The glow of the present hour never finds a line that was thinned out.
- Tracing an hour samples it at both solstices.
- A numeral is pale just when the tilt is at least 1°, it stands in the ring, and its hour's line meets the rim under it in pale ink. If the line meets the rim there twice, the nearer end counts.
- There are always 12 months' curves, and a month's badge is on one of its own marks. Under 1° of tilt there are no seasons to tell apart, so no month has a badge.
- An hour has a tick just when the tilt is under 1°, where its line may be only a speck, and that line wasn't thinned out. The tick is centered on one of the hour's marks.

These are only tested:
- The tests check which hours are more important, how big a numeral's box is, and where a line meets the rim. They check that boxes which are apart don't count as overlapping, whether two lines run together, and that the finished plate loses a line only beside one that stays.
- An hour's line is dark from midwinter to midsummer, and pale from midsummer to midwinter. Its ink changes within half a millimeter of the solstices' curves.
- A pale numeral is italic, and every other is dark and upright. Numerals needn't go round in order, so `?latitude=53` reads XI, IV, XII, V.
- Months get their badges from 1° of tilt up.
- A tick is dark and 12 mm long, runs north and south, and stops at the rim. Its mark is the one that the numeral stands beside, or would if it had room. The saved SVG has the ticks.
- The legend explains pale numerals and ticks when there are any.

### The green path, and a shadow that misses

The hours' and months' curves serve every longitude on the dial's latitude, and any one dial on a slow world sees only a few of their moments. So if the sky repeats within 12 days, the dial's own path is dotted in green, and a note explains it.

These are proved:
- The note and the legend point to the green path just when it has a mark.
- The note suggests another longitude just when the green path and any anniversary have no mark, but some other curve has one, as at `?days=1&tilt=30&stretch=0&latitude=75`. In any other case there's no note.
- A notice lies over the plate just when nothing is marked.
- If the leaps are safe, that suggestion and the notice say that the tip "never lands" just when no minute of any day is on the plate and there's no serpent. Otherwise they say that it "only grazes the rim".

It's only tested that the limit is 12 days, that the advice is the same for a graze as for no landing, and that neither waits for Daylight.

### Backward spells

These are proved:
- A listed spell has a serpent just when it has a mark, and the serpent is on one of its marks.
- A spell with a minute on the plate has its serpent, and isn't called off the plate or night. One with a lit minute isn't called night.
- A serpent is within a serpent's width, 88 mm, of one from earlier in the list only if none of its marks is clear of them all. The search for its place takes the spell's middle mark. If that's crowded, it takes the nearest clear one, and if there's none, it stays in the middle.

These are only tested:
- Spells are listed in order, and only earlier serpents make one move. A serpent fits in its 88 mm.
- A spell's minutes are rightly found, and are those that Daylight charts in red.
- A spell with a serpent has a red line and a "Watch" button. One without is listed but not engraved, and has a "Go to" button just when another longitude sees it.

### The anniversary

"Engrave this day" cuts a violet line along the tip's path on the day that's showing, at this dial's own longitude. `?anniversary=5` has one.

These are proved:
- The plate has an anniversary just when a day was chosen, and it's that day. If the Day slider has too few days, it counts round from day 1 again.
- Its curve samples every minute from that day's 00:00 to the next midnight. All the curve's moments are in the tally, even if none is marked, and there's a line just when it has a mark.

These are only tested:
- More moments are sampled wherever the sun could go over 1° in a minute. The line passes through each mark, keeps within half a millimeter of the tip between them, and has nothing of another day.
- Each visit to the plate is one stroke, out to the rim, so `?longitude=70&anniversary=1` has two. The day's two midnights aren't joined.
- There's one anniversary at most. A second replaces the first, and "Remove the anniversary" takes it away. Each is a step for Back, and neither affects playback.
- The address keeps it as a whole number from 1 to 1999, in digits, and anything else means none. That number stays through every change of design, and the line follows.
- The legend names the day that's engraved, and says so if the tip never lands that day.
- The line lies over the hours, months and solstices, and under the green path, badges, spells and numerals. The medallions keep clear of it, and nothing else on the plate moves for it. The saved SVG has it.

### The almanac of daylight

"Daylight", under the Clock and Day sliders, says when the sun rises and sets at this dial's own longitude, for every day on the Day slider. Time runs on through midnight, and the last day runs into day 1.

These are proved:
- Each whole minute of a day counts once, as on the plate, off the plate or dark. If the leaps are safe, it counts as what the shadow does at that minute.
- If the leaps are safe, the sunrises are just the lit minutes after dark ones, and the sunsets just the dark minutes after lit ones.
- They're in order, no two share a minute, and they take turns, even from the last to the first. "Next" is the first after the day, or else the first of all.
- The longest daylight and the longest night are the longest of their kinds. A tie goes to the one that begins first, from day 1 at 00:00. If there's no sunrise or sunset, as with a sun that never rises or never sets, there's neither.

These are only tested:
- The day that's showing has its time on the plate, off the plate and dark. It lists all its sunrises and sunsets, each with its compass point, and in red if the sun is moving backward, as at `?longitude=90`. A day with none gives the next, if there ever is one.
- The records also count the sunrises. That count and the length of a daylight or a night are checked against a plain model.
- The chart has the clock across and a row for every day, and draws each minute once in the tally's colors. A red line marks each backward spell, dashed if there are over 20 rows, and a dot follows the present moment.
- The buttons, and a click on the chart, pause on that day and minute, and don't change the address.
- The sliders lead to the almanac's own minutes. The shadow stands on the one that the Clock reads, unless the hours are playing.
- The almanac's minutes aren't in the tally, except on an anniversary, or where a spell's other samples would miss their light.
- The almanac catches up within a second of a change of design, or of the end of a drag. Until then it's dimmed and marked as out of date, and its buttons and chart do nothing.

### The rest of the page

These are only tested:
- A line under the sliders says when the first year begins, by this dial's own day and clock.
- A dark sun whose depth rounds to 0° is said to be on the horizon, though the moment is still dark.
- Whatever Tab or Shift+Tab reaches is scrolled wholly into sight. If it's a setting, the page scrolls no farther than it must, so that the plate stays in sight too. The tests try six sizes of window.

## Limits

- The almanac doesn't see what comes and goes between two minutes, whether it's a glimpse of the sun, a moment of dark or a backward spell. Such a glimpse may count either way for "never lands", "off the plate" and "it's night here". The anniversary can miss a graze of the rim that lasts under a minute.
- "Go to" looks at 97 moments of a spell, so it may be missing if other longitudes see only a brief graze of the rim.
- A spell that lasts less than a quarter of a degree of the orbit may be missed. `?days=6&tilt=81&stretch=0.102&perihelion=202` says that the sun never turns back, though it does, by under a ten-thousandth of a degree.
- Lines are compared at their marks, and run together if they're within 14 mm at each one. With 96 hours and the shortest pin, a line that goes can be nearly 16 mm away between marks.
- A line can cross a medallion, with a short pin and a steep tilt, as at `?days=12&tilt=85&stretch=0.615&perihelion=228&latitude=38&longitude=118&pin=40`.
- An hour that only grazes the rim may have no line, and then isn't counted among those that reach the plate. That's hour 22 at `?days=365&tilt=74&stretch=0.174&perihelion=285&latitude=-30&pin=96`.
- The pin or a spell's star can hide a month's badge. The pin covers badge 7 at `?days=3&tilt=85&stretch=0&perihelion=270&latitude=90&longitude=150&pin=79`.
- In a high-contrast theme, the chart's key loses its colors, and the tally's bar goes.
- A very short window, as on a phone that's on its side, can't hold the plate. So when Tab reaches the plate itself, only part of it shows.
- In a window 600 px high, a day with many sunrises can push the plate's top edge out of sight beside the last buttons.
- A motto is sized by its count of letters, so more than about 30 emoji run off the ends of the band.
- The page has only been tried in Chromium. It's written in Stet, whose pages are experimental.

## The code

    stet prove --thorough             # proves the claims
    stet test --thorough --scripts    # runs the tests
    stet release                      # writes the site to site/dist

The code is all in site/src. It calls the green path the *trail*, a sunrise or a sunset a *crossing*, and a spell as one dial sees it a *reversal*.

| Part | Files |
|-|-|
| The sky | world, orbit, instant, sky, spells |
| The clock's minutes | minutes, leaps, runs, landing |
| The rules | dial, curve, tally, thinning, reversal |
| The plate's layout | engraving, tracing, hour_line, month_line, anniversary, labels, point |
| The almanac | almanac, chart |
| Choices and wording | design, presets, mottoes, notices, words |
| State | workshop has the design, the motto and the anniversary's day, playback has the time, and daylight has the latest almanac |
| The picture | plate, field, ornaments, shadow, inks, paths |
| The page | app, controls, time_bar, daylight, daylight_chart, orrery, spell_list, guide, keepsake, tabbing |

The tests are beside the code, and anniversary_page.tests and hour_ticks.tests try the anniversary and the ticks on the page. They share the worlds and designs in fixtures.tests, the page's helpers in read_back.tests, and the models of the sky in plain_models.tests. A plain model or a spec function may look like a copy of the code that it checks, but keep the two apart.

The page uses Stet's look, icons, toasts, tooltips and extra/zoomable. It leaves extra/data_table, since the few spells and sunrises are sentences with a button, and there's nothing to sort or filter. Stet has no part for charts here, so the almanac's is plain SVG.
