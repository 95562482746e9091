<!doctype html>
<html lang="en">
<head>
  <meta charset="utf-8">
  <meta name="viewport" content="width=device-width, initial-scale=1">
  <title>Long Exposure Portrait Planner</title>
  <meta name="description" content="Plan the flashes, poses and moving lamps of one long exposure, and watch the photograph build up.">
  <link rel="icon" href="icon.svg">
  %SCRIPTS%
  %STYLES%
</head>
<body></body>
</html>
