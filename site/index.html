<!doctype html>
<html lang="en">
<head>
  <meta charset="utf-8">
  <meta name="viewport" content="width=device-width, initial-scale=1">
  <meta name="description" content="A Mecca hotel's elevator, dining and laundry demand, realigned around each day's prayers.">
  <title>Two Clocks: hotel demand around prayers</title>
  %SCRIPTS%
  %STYLES%
</head>
<body></body>
</html>
