import ./dial { Dial }
import ./engraving { Engraving }
import ./plate { Plate }
import ./world { earth }

view Page() {
  <main>
    <Plate
      engraving={Engraving(Dial { world: earth, latitude: 42.0 }, 24)}
      motto="SINE SOLE SILEO"
    />
  </main>
}
