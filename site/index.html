<!doctype html>
<html lang="en">
<head>
  <meta charset="utf-8">
  <meta name="viewport" content="width=device-width, initial-scale=1">
  <meta name="description" content="A map of who beat whom when rowers swapped boats, where the results disagree, and which swap to race next.">
  <title>Seat Race Map</title>
  %SCRIPTS%
  %STYLES%
</head>
<body></body>
</html>
