<!doctype html>
<html lang="en">
<head>
  <meta charset="utf-8">
  <meta name="viewport" content="width=device-width, initial-scale=1">
  <title>Under the Eye</title>
  <meta name="description" content="Grow an island insurance office, knowing that one hurricane can bring a whole street of claims at once.">
  %SCRIPTS%
  %STYLES%
</head>
<body></body>
</html>
