<!doctype html>
<html lang="en">
<head>
  <meta charset="utf-8">
  <meta name="viewport" content="width=device-width, initial-scale=1">
  <title>Seeing the Slice</title>
  <meta name="description" content="A cross section drill for anatomy illustrators.">
  %SCRIPTS%
  %STYLES%
</head>
<body></body>
</html>
