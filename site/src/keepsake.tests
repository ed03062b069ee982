import test_tabs { css, open_tab }
import ./read_back { saved_plate }

with test_tabs

test "a dial chooses its motto by what its sun does" {
  (address, motto) = each(
    ("/", "ETIAM SOL RETRO CEDIT"),
    ("/?tilt=0&latitude=90", "SINE SOLE SILEO"),
    ("/?days=1&longitude=180", "ME NESCIENTE SOL REVERTITUR"),
    ("/?days=365&latitude=-70&pin=60", "ET MEDIA NOCTE LUCET"),
    ("/?days=365", "NUNC FESTINAT, NUNC MORATUR"),
    ("/?days=8&stretch=0", "LENTE HORA, CELERITER ANNI"),
    ("/?days=365&stretch=0&tilt=50", "OBLIQUA VIA, CERTA HORA"),
    ("/?days=365&stretch=0", "HORAS NON NUMERO NISI SERENAS"),
  )
  expect open_tab(address).texts(css(".motto")) == [motto]
}

test "your own motto outlasts a change of world and a reload, until it's cleared" {
  tab = open_tab("/")
  tab.type("Motto", "Zoë & me, 100% #1 + ")
  tab.click("Earth")
  tab.reload()
  expect tab.value("Motto") == "Zoë & me, 100% #1 + "
  expect tab.texts(css(".motto")) == ["ZOË & ME, 100% #1 +"]
  tab.type("Motto", " ")
  expect tab.texts(css(".motto")) == ["HORAS NON NUMERO NISI SERENAS"]
  expect tab.has_text(css(".translation"), "I count only the sunny hours")
}

test "a copied link opens the same dial in another browser" {
  tab = open_tab("/")
  tab.click("Invent one")
  tab.type("Motto", "Mine")
  tab.click("Copy link")
  link = tab.copied() else panic("nothing was copied")
  (_, some(query)) = link.cut('?') else panic("the link has no design")
  other = open_tab("/?{query}", browser: "friend")
  expect other.texts(css(".settings .reading")) == tab.texts(css(".settings .reading"))
  expect other.texts(css(".motto")) == ["MINE"]
}

test "the saved file is the plate that's showing, with its motto as plain text" {
  tab = open_tab("/")
  tab.click("Mars")
  tab.type("Motto", "<b>")
  text = saved_plate(tab)
  expect text.starts_with(`<svg xmlns="http://www.w3.org/2000/svg"`)
  expect text.contains("&lt;B&gt;") and text.contains("669 DAYS A YEAR")
  expect text.contains(tab.attribute(css(".hour-12 .climbing"), "d") else panic("noon is drawn"))
}

test "a motto with U+FFFF or U+FFFE in it is saved without them, since no SVG file can hold them" {
  tab = open_tab("/?motto=a%EF%BF%BFb%EF%BF%BEc")
  text = saved_plate(tab)
  expect not text.contains("\u{FFFF}") and not text.contains("\u{FFFE}")
  expect text.contains(">ABC<")
}

test "the saved plate keeps its pale, italic numerals" {
  tab = open_tab("/?latitude=53")
  numerals = saved_plate(tab)
    .split_text("</text>")
    .list()
    .filter_map(part => part.cut_text(`class="numeral"`).1)
  (style, ink, expected) = each(
    ("italic", "#96621f", "IV V VI VIII X"),
    ("normal", "#35220d", "XI XII XIII XIV XV XVI XVII XVIII XIX XX"),
  )
  cut = numerals.filter(
    tag => tag.contains("font-style=\"{style}\"") and tag.contains("fill=\"{ink}\"")
  )
  expect cut.filter_map(tag => tag.cut('>').1).join(" ") == expected
}
