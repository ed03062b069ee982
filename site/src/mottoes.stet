// Chooses a motto for whatever is most remarkable about a dial.
import ./engraving { Engraving }

// As many letters as the band has room for.
pub const longest_motto = 48

pub table Motto | latin: Str                      | english: Str {
  sunless       | "Sine sole sileo"               | "Without the sun I am silent"
  backward      | "Etiam sol retro cedit"         | "Even the sun steps back"
  secretive     | "Me nesciente sol revertitur"   | "Unknown to me, the sun turns back"
  nightless     | "Et media nocte lucet"          | "It shines even at midnight"
  hurried       | "Nunc festinat, nunc moratur"   | "Now it hurries, now it lingers"
  slow          | "Lente hora, celeriter anni"    | "Slowly the hour, swiftly the years"
  oblique       | "Obliqua via, certa hora"       | "A slanting road, a certain hour"
  serene        | "Horas non numero nisi serenas" | "I count only the sunny hours"
}

pub fn Motto.suiting(engraving: Engraving) -> Motto {
  (dial, world) = (engraving.design.dial, engraving.design.dial.world)
  if engraving.tally.marked == 0 { return :sunless }
  if engraving.has_serpent() { return :backward }
  if not engraving.reversals.is_empty() { return :secretive }
  if dial.latitude.abs() + world.tilt > 90.0 { return :nightless }
  if world.stretch >= 0.09 { return :hurried }
  if world.days_per_year() <= 12.0 { return :slow }
  if world.tilt >= 40.0 { :oblique } else { :serene }
}

// What can be engraved of a motto that someone wrote. An SVG file can't hold control characters,
// U+FFFE or U+FFFF.
pub fn fitted(written: Str) -> Text {
  var motto = ""
  for letter in written.chars {
    if motto.char_count() == longest_motto { break }
    if letter >= ' ' and letter is not '\u{FFFE}' | '\u{FFFF}' { motto.push_char(letter) }
  }

  motto
}

expect fitted("a\nb") == "ab"
expect fitted("é".repeat(60)) == "é".repeat(48)
