<!doctype html>
<html lang="en">
<head>
  <meta charset="utf-8">
  <meta name="viewport" content="width=device-width, initial-scale=1">
  <title>Broadsheet: turn a drawing into a tiled poster</title>
  <meta name="description" content="Enlarge a drawing across ordinary sheets of paper, with the seams kept away from its fine detail.">
  %SCRIPTS%
  %STYLES%
</head>
<body></body>
</html>
