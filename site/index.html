<!doctype html>
<html lang="en">
<head>
  <meta charset="utf-8">
  <meta name="viewport" content="width=device-width, initial-scale=1">
  <title>Four Shapes, Seven Notes</title>
  <meta name="description" content="A puzzle: recover a four-part song from its note shapes, and then hear it sung from the four sides of a square.">
  <link rel="icon" href="/icon.svg">
  %SCRIPTS%
  %STYLES%
</head>
<body></body>
</html>
