<!doctype html>
<html lang="en">
<head>
  <meta charset="utf-8">
  <meta name="viewport" content="width=device-width, initial-scale=1">
  <title>Failed Renewal Recovery</title>
  <meta name="description" content="A billing console that retries declined renewals, and keeps an outage from canceling anyone.">
  %SCRIPTS%
  %STYLES%
</head>
<body></body>
</html>
