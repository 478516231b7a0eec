<!doctype html>
<html lang="en">
<head>
  <meta charset="utf-8">
  <meta name="viewport" content="width=device-width, initial-scale=1">
  <title>Only These Pips</title>
  <meta name="description" content="A puzzle of overlapping playing cards. Slide, spin and restack them until only the right pips show.">
  <meta name="theme-color" content="#1d1510">
  <link rel="icon" href="./icon.svg">
  %SCRIPTS%
  %STYLES%
</head>
<body></body>
</html>
