<!doctype html>
<html lang="en">
<head>
  <meta charset="utf-8">
  <meta name="viewport" content="width=device-width, initial-scale=1">
  <title>Booth and Cure Planner</title>
  <meta name="description" content="A body shop’s week by car: where repairs collide over the paint booth, and where drying can happen overnight.">
  %SCRIPTS%
  %STYLES%
</head>
<body></body>
</html>
