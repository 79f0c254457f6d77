<!doctype html>
<html lang="en">
<head>
  <meta charset="utf-8">
  <meta name="viewport" content="width=device-width, initial-scale=1">
  <meta name="description" content="Run a cable car through the morning rush, and send cabins out empty so that the middle stations can board.">
  <link rel="icon" href="/icon.svg">
  <title>Empty Cabins for Midway Stations</title>
  %SCRIPTS%
  %STYLES%
</head>
<body></body>
</html>
