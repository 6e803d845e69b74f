<!doctype html>
<html lang="en">
<head>
  <meta charset="utf-8">
  <meta name="viewport" content="width=device-width, initial-scale=1">
  <meta name="description" content="Estimates morning elevator waits in a housing tower, and compares ways to divide the floors while one car is out.">
  <link rel="icon" href="/icon.svg">
  <title>Waiting for the Elevator</title>
  %SCRIPTS%
  %STYLES%
</head>
<body></body>
</html>
