# Reviews

## 2027-01-08, of 27bdf62

Two bugs, both small and rare: the page says that the shadow's tip never lands, while it shows it landing. Each needs a tip that only grazes the rim, and neither came up in 4,500 random designs. To see one, add its query to the page's address.

### Bugs

**1. The note says that the tip never lands, beside serpents that mark where it does.**
- Input: `?days=0.5&tilt=10&stretch=0.688&perihelion=360&latitude=-90&longitude=-6&pin=67`, with the Clock at 23:00.
- Right answer: no note that the tip never lands. A separate model has it on the plate at 11:00 and 23:00.
- The page says "Here the shadow's tip never lands on the plate, so try another longitude." Yet it draws the tip on the plate, and two serpents that each "mark the place", and Daylight has "On the plate 0 h 02 min". "Engrave this day" makes the note go.
- It happens with no spell too. `?days=1&tilt=11&stretch=0.3&perihelion=300&latitude=69&pin=200&hours=96` has the note, though the tip is on the plate from 63:39 to 63:43. The test "a visit too brief for the green path is engraved…" expects that false note on this world, before it engraves the day.

**2. A notice over the plate says that the tip never lands, while it's on the plate.**
- Input: click "Earth", and set the tilt to 1.6°, the latitude to 77.5° N and the pin to 105 mm. That's `?days=365&tilt=1.6&stretch=0.017&perihelion=283&latitude=77.5&pin=105`. Go to day 170 at 12:01.
- Right answer: no such notice. A separate model has the tip on the plate for 9 minutes over days 169 to 171, from 12:00 to 12:03 on day 170.
- The page says "The sun stays so low here that the shadow's tip never lands on the plate" and "No hour reaches the plate." Yet it draws the tip, and Daylight has "On the plate 0 h 04 min". "Engrave this day" takes the notice away and changes the motto, and "No hour reaches the plate" stays.

### For the owner to decide

- **Should a medallion keep clear of every line?** At `?days=12&tilt=85&stretch=0.615&perihelion=228&latitude=38&longitude=118&pin=40`, hour lines run through the sun's face. Nine of 4,500 random designs had an hour's curve across a medallion, all with a short pin and a steep tilt. README.md only promises to keep them clear of the anniversary.
- **May an hour that only grazes the rim have no line?** At `?days=365&tilt=74&stretch=0.174&perihelion=285&latitude=-30&pin=96`, the tip is 0.1 mm inside the rim on day 365 at 22:00. That hour has no line, and the page says that 20 hours reach the plate, though 21 do. It was one of the 4,500 designs, and "Limits" in README.md doesn't name it.
- **Is one stroke for each visit right for the anniversary?** The ticket asks for one stroke, and SPEC.md for a break across darkness. README.md says that it follows the spec, as at `?longitude=70&anniversary=1`. I'd keep that.

The gaps under "Limits" in README.md are no worse than it says, and I don't think that they'd hurt anyone. Its missed spell gives back 0.00008°. The anniversary missed a graze of 3 seconds, and caught one of 8. In 600 crowded plates, no thinned line was over 14 mm from the nearest that stayed. A motto of 36 emoji overruns the band, but the field takes only 24, so that needs an address written by hand.

### What I tried, and found right

- **The built page in Chromium, against a separate model of the sky,** on 150 designs with many settings at their limits. A day's three times, its sunrises and sunsets, and the count of spells on slow worlds all agreed. The tip was within 0.01 mm of the violet line.
- **The rules, on 4,500 random designs.** The almanac matched the shadow at every minute, on all 2,500 slow worlds and on the others with under 100,000 minutes. Halfway along a cut, the tip was within 2 mm of an hour's line, and 1 mm of a month, a spell or the green path.
- **Doing things twice, and undoing them:** engraving the same day twice, replacing and removing it, and replacing a motto, each followed by Back. Also Back, Forward and a reload just after a slider's moves, and a drag of 500 steps.
- **Text and links:** a motto with `&`, `#`, `%` and `+`, edited in the middle, or typed by an input method. Also mangled addresses, "Copy link" with the site in a folder, and parsing the saved SVG.
- **The largest designs,** 999½ days of 96 hours, which load with their almanac in under a second, and a phone's screen.
