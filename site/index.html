<!doctype html>
<html lang="en">
<head>
  <meta charset="utf-8">
  <meta name="viewport" content="width=device-width, initial-scale=1">
  <meta name="description" content="A deduction puzzle: trace a heavy creature's walk through a house from the trembling of water glasses.">
  <meta name="theme-color" content="#101426">
  <link rel="icon" href="/icon.svg">
  <title>Ripples in the Glasses</title>
  %SCRIPTS%
  %STYLES%
</head>
<body></body>
</html>
