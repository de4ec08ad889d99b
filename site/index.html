<!doctype html>
<html lang="en">
<head>
  <meta charset="utf-8">
  <meta name="viewport" content="width=device-width, initial-scale=1">
  <meta name="description" content="A step sequencer performed by a drummer with two hands and two feet.">
  <title>Drum Grid With Limbs</title>
  %SCRIPTS%
  %STYLES%
</head>
<body></body>
</html>
