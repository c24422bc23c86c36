<!doctype html>
<html lang="en">
<head>
  <meta charset="utf-8">
  <meta name="viewport" content="width=device-width, initial-scale=1">
  <title>Lodge Chores by Sunlight</title>
  <meta name="description" content="A daily chore guide for an off-grid lodge, which times the work to the sun and saves battery for the night.">
  <link rel="icon" href="icon.svg" type="image/svg+xml">
  %SCRIPTS%
  %STYLES%
</head>
<body></body>
</html>
