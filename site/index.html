<!doctype html>
<html lang="en">
<head>
  <meta charset="utf-8">
  <meta name="viewport" content="width=device-width, initial-scale=1">
  <title>Landing the Winged Horses</title>
  <meta name="description" content="Draw approaches for flying horses, geese and dragons, and keep them out of each other's wakes.">
  %SCRIPTS%
  %STYLES%
</head>
<body></body>
</html>
