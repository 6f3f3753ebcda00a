<!doctype html>
<html lang="en">
<head>
  <meta charset="utf-8">
  <meta name="viewport" content="width=device-width, initial-scale=1">
  <meta name="description" content="Tune the slow currents of a round aquarium, and keep its comb jellies whole and fed.">
  <meta name="theme-color" content="#040812">
  <title>A Tank Without Corners</title>
  %SCRIPTS%
  %STYLES%
</head>
<body></body>
</html>
