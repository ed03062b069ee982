import ./world { earth }

expect inscription(Dial { world: earth, latitude: -33.5 })
  == "LATITUDE 33.5° S · TILT 23.4° · STRETCH 0.017 · 365 DAYS A YEAR"

expect day_length(World { ..earth, half_days: 5 }) == "2½ days a year"
expect [0.0, 100.0, -90.0].map(longitude) == ["0°", "100° E", "90° W"]
expect brief(0.0, 3) == "0" and brief(0.25, 3) == "0.25"
