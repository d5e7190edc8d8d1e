<!doctype html>
<html lang="en">
<head>
  <meta charset="utf-8">
  <meta name="viewport" content="width=device-width, initial-scale=1">
  <title>Parking for a Starship</title>
  <meta name="description" content="A puzzle: tug cars aside with a tractor beam, until a pretzel-shaped starship can land at the mall.">
  <link rel="icon" href="/icon.svg">
  %SCRIPTS%
  %STYLES%
</head>
<body></body>
</html>
