<!doctype html>
<html lang="en">
<head>
  <meta charset="utf-8">
  <meta name="viewport" content="width=device-width, initial-scale=1">
  <title>The Dragon's Smoke Rings</title>
  <meta name="description" content="A ring toss for a dragon with hiccups. Leapfrog smoke rings onto distant spires.">
  %SCRIPTS%
  %STYLES%
</head>
<body></body>
</html>
