<!doctype html>
<html lang="en">
<head>
  <meta charset="utf-8">
  <meta name="viewport" content="width=device-width, initial-scale=1">
  <meta name="description" content="Fold a paper flower, draw on the bud with ink that soaks through its layers, and float it open.">
  <link rel="icon" href="/icon.svg">
  <title>Ink Through Folded Lilies</title>
  %SCRIPTS%
  %STYLES%
</head>
<body></body>
</html>
