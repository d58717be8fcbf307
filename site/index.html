<!doctype html>
<html lang="en">
<head>
  <meta charset="utf-8">
  <meta name="viewport" content="width=device-width, initial-scale=1">
  <meta name="description" content="Hold a drone through a eucalyptus trunk, while termites carve wherever it rings.">
  <meta name="theme-color" content="#0a242a">
  <title>The Hollowing Tree</title>
  %SCRIPTS%
  %STYLES%
</head>
<body></body>
</html>
