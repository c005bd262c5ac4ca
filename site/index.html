<!doctype html>
<html lang="en">
<head>
  <meta charset="utf-8">
  <meta name="viewport" content="width=device-width, initial-scale=1">
  <title>Rain Over the Whole District</title>
  <meta name="description" content="Turns a few rain gauges' readings into a district's average, by the land that each one stands for.">
  <link rel="icon" href="/drop.svg">
  %SCRIPTS%
  %STYLES%
</head>
<body></body>
</html>
