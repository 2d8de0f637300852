<!doctype html>
<html lang="en">
<head>
  <meta charset="utf-8">
  <meta name="viewport" content="width=device-width, initial-scale=1">
  <title>What the Beagle Learned</title>
  <meta name="description" content="Train a beagle to find moldy bananas, and discover which accidental clue she has been following all along.">
  %SCRIPTS%
  %STYLES%
</head>
<body></body>
</html>
