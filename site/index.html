<!doctype html>
<html lang="en">
<head>
  <meta charset="utf-8">
  <meta name="viewport" content="width=device-width, initial-scale=1">
  <title>Best Costume Goes to Bear</title>
  <meta name="description" content="Attend a costume party as a real bear who cannot lie.">
  <meta name="theme-color" content="#191333">
  <link rel="icon" href="/icon.svg">
  %SCRIPTS%
  %STYLES%
</head>
<body></body>
</html>
