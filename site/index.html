<!doctype html>
<html lang="en">
<head>
  <meta charset="utf-8">
  <meta name="viewport" content="width=device-width, initial-scale=1">
  <title>Plants on Drifting Lands</title>
  <meta name="description" content="Did related plants ride apart on drifting land, or cross the sea? Count the crossings that each choice of dates requires.">
  <link rel="icon" href="/icon.svg">
  %SCRIPTS%
  %STYLES%
</head>
<body></body>
</html>
