<!doctype html>
<html lang="en">
<head>
  <meta charset="utf-8">
  <meta name="viewport" content="width=device-width, initial-scale=1">
  <meta name="description" content="Compose two definitions of a heat wave or a dry spell, and see which events one splits, merges or misses.">
  <title>Heat Wave Definition Builder</title>
  %SCRIPTS%
  %STYLES%
</head>
<body></body>
</html>
