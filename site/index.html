<!doctype html>
<html lang="en">
<head>
  <meta charset="utf-8">
  <meta name="viewport" content="width=device-width, initial-scale=1">
  <title>Ahead of the Tunnel Face</title>
  <meta name="description" content="Drive a simulated Alpine tunnel by probing the rock ahead and watching the walls behind.">
  %SCRIPTS%
  %STYLES%
</head>
<body></body>
</html>
