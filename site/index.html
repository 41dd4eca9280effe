<!doctype html>
<html lang="en">
<head>
  <meta charset="utf-8">
  <meta name="viewport" content="width=device-width, initial-scale=1">
  <title>Sheep Take the Field</title>
  <meta name="description" content="A cricket field that is a keyboard. Sheep replace the fielders you neglect, and sing every note you have stopped playing.">
  %SCRIPTS%
  %STYLES%
</head>
<body></body>
</html>
