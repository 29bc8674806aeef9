<!doctype html>
<html lang="en">
<head>
  <meta charset="utf-8">
  <meta name="viewport" content="width=device-width, initial-scale=1">
  <title>Catch as It Was Known</title>
  <meta name="description" content="Twenty invented fishing seasons, showing how late reports let a shared quota be overshot.">
  %SCRIPTS%
  %STYLES%
</head>
<body></body>
</html>
