<!doctype html>
<html lang="en">
<head>
  <meta charset="utf-8">
  <meta name="viewport" content="width=device-width, initial-scale=1">
  <title>The Longest Street</title>
  <meta name="description" content="Deliver letters in a city whose single street folds to fill the map.">
  %SCRIPTS%
  %STYLES%
</head>
<body></body>
</html>
