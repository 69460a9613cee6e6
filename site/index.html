<!doctype html>
<html lang="en">
<head>
  <meta charset="utf-8">
  <meta name="viewport" content="width=device-width, initial-scale=1">
  <title>The Ever Renewed Island</title>
  <meta name="description" content="See your club as a floating island of reeds, which lasts while its people are replaced.">
  %SCRIPTS%
  %STYLES%
</head>
<body></body>
</html>
