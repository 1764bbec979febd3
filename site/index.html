<!doctype html>
<html lang="en">
<head>
  <meta charset="utf-8">
  <meta name="viewport" content="width=device-width, initial-scale=1">
  <meta name="description" content="Serve a crowded deli counter from one slicer.">
  <title>One Slicer, Long Line</title>
  %SCRIPTS%
  %STYLES%
</head>
<body></body>
</html>
