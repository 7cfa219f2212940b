<!doctype html>
<html lang="en">
<head>
  <meta charset="utf-8">
  <meta name="viewport" content="width=device-width, initial-scale=1">
  <meta name="theme-color" content="#06070a">
  <link rel="icon" href="/icon.png">
  <title>Dock Delay Scorekeeper</title>
  %SCRIPTS%
  %STYLES%
</head>
<body></body>
</html>
