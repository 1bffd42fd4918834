<!doctype html>
<html lang="en">
<head>
  <meta charset="utf-8">
  <meta name="viewport" content="width=device-width, initial-scale=1">
  <title>Nineteen Notes and More</title>
  <meta name="description" content="A keyboard of star tiles where every chord keeps its shape, with 12, 19, 31 or more notes to the octave.">
  <link rel="icon" href="/star.svg">
  %SCRIPTS%
  %STYLES%
</head>
<body></body>
</html>
