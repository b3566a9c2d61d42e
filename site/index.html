<!doctype html>
<html lang="en">
<head>
  <meta charset="utf-8">
  <meta name="viewport" content="width=device-width, initial-scale=1">
  <title>Ducks to the Paddies</title>
  <meta name="description" content="Lead a flock of ducks through rice terraces, and keep them moving to spare the crop.">
  <link rel="icon" href="/icon.svg">
  %SCRIPTS%
  %STYLES%
</head>
<body></body>
</html>
