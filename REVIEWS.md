# Reviews

## 2027-01-08, of 27bdf62

Two bugs, both small and rare: the page says that the shadow's tip never lands, while it shows it landing. Each needs a tip that only grazes the rim, and neither came up in 4,500 random designs. To see one, add its query to the page's address.

### Bugs

**1. The note says that the tip never lands, beside serpents that mark where it does.**
- Input: `?days=0.5&tilt=10&stretch=0.688&perihelion=360&latitude=-90&longitude=-6&pin=67`, with the Clock at 23:00.
- Right answer: no note that the tip never lands. A separate model has it on the plate at 11:00 and 23:00.
- The page says "Here the shadow's tip never lands on the plate, so try another longitude." Yet it draws the tip on the plate, and two serpents that each "mark the place", and Daylight has "On the plate 0 h 02 min". "Engrave this day" makes the note go.
- It happens with no spell too. `?days=1&tilt=11&stretch=0.3&perihelion=300&latitude=69&pin=200&hours=96` has the note, though the tip is on the plate from 63:39 to 63:43. The test "a visit too brief for the green path is engraved…" expects that false note on this world, before it engraves the day.

**2. A notice over the plate says that the tip never lands, while it's on the plate.**
- Input: click "Earth", and set the tilt to 1.6°, the latitude to 77.5° N and the pin to 105 mm. That's `?days=365&tilt=1.6&stretch=0.017&perihelion=283&latitude=77.5&pin=105`. Go to day 170 at 12:01.
- Right answer: no such notice. A separate model has the tip on the plate for 9 minutes over days 169 to 171, from 12:00 to 12:03 on day 170.
- The page says "The sun stays so low here that the shadow's tip never lands on the plate" and "No hour reaches the plate." Yet it draws the tip, and Daylight has "On the plate 0 h 04 min". "Engrave this day" takes the notice away and changes the motto, and "No hour reaches the plate" stays.

### For the owner to decide

- **Should a medallion keep clear of every line?** At `?days=12&tilt=85&stretch=0.615&perihelion=228&latitude=38&longitude=118&pin=40`, hour lines run through the sun's face. Nine of 4,500 random designs had an hour's curve across a medallion, all with a short pin and a steep tilt. README.md only promises to keep them clear of the anniversary.
- **May an hour that only grazes the rim have no line?** At `?days=365&tilt=74&stretch=0.174&perihelion=285&latitude=-30&pin=96`, the tip is 0.1 mm inside the rim on day 365 at 22:00. That hour has no line, and the page says that 20 hours reach the plate, though 21 do. It was one of the 4,500 designs, and "Limits" in README.md doesn't name it.
- **Is one stroke for each visit right for the anniversary?** The ticket asks for one stroke, and SPEC.md for a break across darkness. README.md says that it follows the spec, as at `?longitude=70&anniversary=1`. I'd keep that.

The gaps under "Limits" in README.md are no worse than it says, and I don't think that they'd hurt anyone. Its missed spell gives back 0.00008°. The anniversary missed a graze of 3 seconds, and caught one of 8. In 600 crowded plates, no thinned line was over 14 mm from the nearest that stayed. A motto of 36 emoji overruns the band, but the field takes only 24, so that needs an address written by hand.

### What I tried, and found right

- **The built page in Chromium, against a separate model of the sky,** on 150 designs with many settings at their limits. A day's three times, its sunrises and sunsets, and the count of spells on slow worlds all agreed. The tip was within 0.01 mm of the violet line.
- **The rules, on 4,500 random designs.** The almanac matched the shadow at every minute, on all 2,500 slow worlds and on the others with under 100,000 minutes. Halfway along a cut, the tip was within 2 mm of an hour's line, and 1 mm of a month, a spell or the green path.
- **Doing things twice, and undoing them:** engraving the same day twice, replacing and removing it, and replacing a motto, each followed by Back. Also Back, Forward and a reload just after a slider's moves, and a drag of 500 steps.
- **Text and links:** a motto with `&`, `#`, `%` and `+`, edited in the middle, or typed by an input method. Also mangled addresses, "Copy link" with the site in a folder, and parsing the saved SVG.
- **The largest designs,** 999½ days of 96 hours, which load with their almanac in under a second, and a phone's screen.

## 2027-01-08, of 1deefd9

A second look at the same code, where the review above didn't go. One more bug, small and rare, and of the same kind as the two above, which are still open: the list of spells can deny what the page shows. It took a search to find, and didn't come up in 1,638 random designs.

### Bug

**3. A spell is said to be off the plate, or at night, while the page shows otherwise.**
- Input: `?days=2&tilt=42&stretch=0.66&perihelion=355&latitude=-68&longitude=125&pin=127`, on day 1 at 18:01.
- Right answer: a serpent, or at least no words that the shadow is off the plate. A separate model has the tip just inside the rim from 17:59 to 18:03, during the spell of 17:31 to 23:10.
- The page draws the tip on the plate for those five minutes, and says "It's moving backward!" Right under that, the list says "but the shadow is off the plate", and offers "Go to 14° W". There's no serpent or red line, and the motto is "Unknown to me, the sun turns back".
- Night goes wrong too. At `?days=1&tilt=30&stretch=0.57&perihelion=335&latitude=-60&longitude=150`, the spell of 20:08 to 23:51 has "but it's night here". Yet Daylight lists "Sunrise 20:51, south, moving backward", and the model agrees that the sun is up for that minute.
- README.md warns of missed grazes only for the words "never lands" and for the anniversary.

### For the owner to decide

- **Should an hour that's only a point get a tick?** With no tilt and no stretch, as at `?days=365&tilt=0&stretch=0&latitude=40&pin=110`, each hour is a speck inside the bold blue line. The page counts 9 lines, but I could hardly see them at twice the size, so hour 13, which has no numeral, seems to be missing.
- **May a month's badge be hidden?** At `?days=3&tilt=85&stretch=0&perihelion=270&latitude=90&longitude=150&pin=79`, the pin covers badge 7. Of the 1,638 designs, 6 had a badge under the pin, and 7 had one under a spell's star.
- **Should Tab always bring its button into sight?** In a window of 1024 × 768, on the first screen, Tab from the Day slider goes to "Sunrise 02:14, northeast", which stays 150 px below the window. The next Tab catches up. It happens at 1280 × 720 too.
- **Should the chart's key work in a high-contrast theme?** With forced colors, the chart keeps its three colors, but its key loses them, and the tally's bar goes.

### What I tried, and found right

All of it was on the released page, in Chromium.

- **1,638 random designs, read back against a separate model of the sky.** That took in 741 listed spells, with their days, times, degrees given back, serpents and "Go to" buttons. It also took in the months' curves and badges, and the two inks on every fifth hour. No numeral stood on another hour's line and away from its own.
- **About 1,500 random clicks, keys, Backs and Forwards.** At 483 stops, the plate, shadow, chart, sliders and words were just as on a fresh load of that address at that day and minute.
- **Playback:** "Watch" and "Go to", engraving while the days play, and changing to a one-day world while they do. Memory held steady over 40 seconds of the longest year.
- **The almanac** with its worker blocked or missing, through 60 changes about 200 ms apart, and on the largest skies whose sun skims the horizon or whose tip skims the rim. Also clicks in the chart's corners and on its dot.
- **Leaving the page and coming back,** with and without the browser's cache, and saving the SVG while zoomed in on a plate that's still growing.
- **Mottoes** in Arabic, Hebrew and Greek, with combining accents, and of 48 W's or ß's. Also Undo in that field.
- **Thirteen window sizes,** from 320 to 1,920 px wide, none of which scrolls sideways, and scrolling by touch over the plate.
