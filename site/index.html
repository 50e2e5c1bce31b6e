<!doctype html>
<html lang="en">
<head>
  <meta charset="utf-8">
  <meta name="viewport" content="width=device-width, initial-scale=1">
  <title>The Spelling Die</title>
  <meta name="description" content="A daily puzzle. Choose six letters for a die, then tumble it across a board to spell your way to the exit.">
  <link rel="icon" href="/die.svg">
  %SCRIPTS%
  %STYLES%
</head>
<body></body>
</html>
