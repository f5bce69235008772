<!doctype html>
<html lang="en">
<head>
  <meta charset="utf-8">
  <meta name="viewport" content="width=device-width, initial-scale=1">
  <title>The Leaking Sand Pendulum</title>
  <meta name="description" content="Release a swinging funnel over lit glass, and lay its sand on the marked places.">
  <link rel="icon" href="/funnel.svg">
  %SCRIPTS%
  %STYLES%
</head>
<body></body>
</html>
