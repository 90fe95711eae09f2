<!doctype html>
<html lang="en">
<head>
  <meta charset="utf-8">
  <meta name="viewport" content="width=device-width, initial-scale=1">
  <meta name="description" content="Pitch a festival campsite where tents shelter each other and share pegs, while their ropes lace the footpaths shut.">
  <link rel="icon" href="/tent.svg">
  <title>The Crowded Campsite</title>
  %SCRIPTS%
  %STYLES%
</head>
<body></body>
</html>
