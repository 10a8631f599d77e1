<!doctype html>
<html lang="en">
<head>
  <meta charset="utf-8">
  <meta name="viewport" content="width=device-width, initial-scale=1">
  <meta name="description" content="Shuffle a file of leafcutter ants into words. No ant will move more than two places.">
  <meta name="theme-color" content="#0c2a22">
  <link rel="icon" href="/leaf.svg">
  <title>The Leaf Parade</title>
  %SCRIPTS%
  %STYLES%
</head>
<body></body>
</html>
