<!doctype html>
<html lang="en-IE">
<head>
  <meta charset="utf-8">
  <meta name="viewport" content="width=device-width, initial-scale=1">
  <title>Heard Both Sides</title>
  %SCRIPTS%
  %STYLES%
</head>
<body></body>
</html>
