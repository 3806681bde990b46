<!doctype html>
<html lang="en">
<head>
  <meta charset="utf-8">
  <meta name="viewport" content="width=device-width, initial-scale=1">
  <meta name="description" content="Guide an invented family through an album where bones are inherited and expressions are caught at home.">
  <title>The Family Face</title>
  %SCRIPTS%
  %STYLES%
</head>
<body></body>
</html>
