<!doctype html>
<html lang="en">
<head>
  <meta charset="utf-8">
  <meta name="viewport" content="width=device-width, initial-scale=1">
  <title>The Grocer’s Orange Pyramid</title>
  <meta name="description" content="Tumble skewered clusters of oranges, and fit them into a pyramid.">
  <link rel="icon" href="/orange.svg">
  %SCRIPTS%
  %STYLES%
</head>
<body></body>
</html>
