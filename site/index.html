<!doctype html>
<html lang="en">
<head>
  <meta charset="utf-8">
  <meta name="viewport" content="width=device-width, initial-scale=1">
  <title>Roots Across the Gorge</title>
  <meta name="description" content="Steer a drooping fig root over a river, one growing season at a time, until a village can cross.">
  %SCRIPTS%
  %STYLES%
</head>
<body></body>
</html>
