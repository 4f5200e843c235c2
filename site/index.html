<!doctype html>
<html lang="en">
<head>
  <meta charset="utf-8">
  <meta name="viewport" content="width=device-width, initial-scale=1">
  <title>Last Train to the Jam</title>
  <meta name="description" content="Lay a model railway that collects musicians, and hear the station band change with every train.">
  %SCRIPTS%
  %STYLES%
</head>
<body></body>
</html>
