<!doctype html>
<html lang="en">
<head>
  <meta charset="utf-8">
  <meta name="viewport" content="width=device-width, initial-scale=1">
  <title>The Giant’s Diary</title>
  <meta name="description" content="A giant has mislaid his kettle. Zoom between the lines of nine hundred years of diary to find it.">
  <link rel="icon" href="kettle.svg" type="image/svg+xml">
  %SCRIPTS%
  %STYLES%
</head>
<body></body>
</html>
