<!doctype html>
<html lang="en">
<head>
  <meta charset="utf-8">
  <meta name="viewport" content="width=device-width, initial-scale=1">
  <meta name="description" content="Pair the numbers in a news story with the table behind them, and see which sentences a revision breaks.">
  <link rel="icon" href="/icon.svg">
  <title>The Story and Its Table</title>
  %SCRIPTS%
  %STYLES%
</head>
<body></body>
</html>
