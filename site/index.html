<!doctype html>
<html lang="en">
<head>
  <meta charset="utf-8">
  <meta name="viewport" content="width=device-width, initial-scale=1">
  <title>Rollback Tick Viewer</title>
  <meta name="description" content="See where late inputs made each machine of a networked match rewind, and what input delay would change.">
  %SCRIPTS%
  %STYLES%
</head>
<body></body>
</html>
