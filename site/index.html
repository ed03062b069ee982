<!doctype html>
<html lang="en">
<head>
  <meta charset="utf-8">
  <meta name="viewport" content="width=device-width, initial-scale=1">
  <title>Sundials for Other Worlds</title>
  <meta name="description" content="Set a planet's tilt, spin and orbit, and grow the sundial that its strange sun would need.">
  <link rel="icon" href="icon.svg">
  %SCRIPTS%
  %STYLES%
</head>
<body></body>
</html>
