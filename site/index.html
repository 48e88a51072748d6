<!doctype html>
<html lang="en">
<head>
  <meta charset="utf-8">
  <meta name="viewport" content="width=device-width, initial-scale=1">
  <meta name="description" content="See which courses of a lime-mortared wall will still be tender when the cold nights come.">
  <title>Lime Work Before Frost</title>
  %SCRIPTS%
  %STYLES%
</head>
<body></body>
</html>
