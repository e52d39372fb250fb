<!doctype html>
<html lang="en">
<head>
  <meta charset="utf-8">
  <meta name="viewport" content="width=device-width, initial-scale=1">
  <meta name="theme-color" content="#16222f">
  <link rel="icon" href="/icon.svg">
  <title>Dinner Wherever We Stop</title>
  %SCRIPTS%
  %STYLES%
</head>
<body></body>
</html>
