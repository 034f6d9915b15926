<!doctype html>
<html lang="en">
<head>
  <meta charset="utf-8">
  <meta name="viewport" content="width=device-width, initial-scale=1">
  <title>Rolling Crew Hours</title>
  <meta name="description" content="A grid of crew duties that checks rolling limits, and shows what a delay today breaks next week.">
  %SCRIPTS%
  %STYLES%
</head>
<body></body>
</html>
