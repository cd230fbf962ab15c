<!doctype html>
<html lang="en">
<head>
  <meta charset="utf-8">
  <meta name="viewport" content="width=device-width, initial-scale=1">
  <title>Everything You Didn’t Say</title>
  <meta name="description" content="Survive a week in a pastry kitchen, where every remark that you swallow is piped into an éclair.">
  %SCRIPTS%
  %STYLES%
</head>
<body></body>
</html>
