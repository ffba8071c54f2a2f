<!doctype html>
<html lang="en">
<head>
  <meta charset="utf-8">
  <meta name="viewport" content="width=device-width, initial-scale=1">
  <title>Yearbook Award Rule Builder</title>
  <meta name="description" content="Write the rules for a yearbook’s class vote, and follow each title down its chain of runners-up.">
  <link rel="icon" href="/icon.svg">
  %SCRIPTS%
  %STYLES%
</head>
<body></body>
</html>
