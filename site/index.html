<!doctype html>
<html lang="en">
<head>
  <meta charset="utf-8">
  <meta name="viewport" content="width=device-width, initial-scale=1">
  <title>Orchard Sampling Walk</title>
  <meta name="description" content="Pick a sample from a simulated kiwifruit orchard, and find out whether it was a fair one.">
  <link rel="icon" href="/kiwifruit.svg">
  %SCRIPTS%
  %STYLES%
</head>
<body></body>
</html>
