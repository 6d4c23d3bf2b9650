<!doctype html>
<html lang="en">
<head>
  <meta charset="utf-8">
  <meta name="viewport" content="width=device-width, initial-scale=1">
  <title>A Room From Its Echoes</title>
  <meta name="description" content="Slide and turn loose walls until your room gives back the same echoes as a hidden one.">
  <meta name="theme-color" content="#0b0e14">
  <link rel="icon" href="/icon.svg">
  %SCRIPTS%
  %STYLES%
</head>
<body></body>
</html>
