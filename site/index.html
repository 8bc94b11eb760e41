<!doctype html>
<html lang="en">
<head>
  <meta charset="utf-8">
  <meta name="viewport" content="width=device-width, initial-scale=1">
  <title>How Many Wallpaper Rolls</title>
  <meta name="description" content="A wallpaper estimator that counts real strips, with pattern matching, and plans every cut.">
  %SCRIPTS%
  %STYLES%
</head>
<body></body>
</html>
