<!doctype html>
<html lang="en">
<head>
  <meta charset="utf-8">
  <meta name="viewport" content="width=device-width, initial-scale=1">
  <meta name="description" content="Push a cloud over three ridges, and make the desert's saguaros flower.">
  <title>Send a Cloud</title>
  %SCRIPTS%
  %STYLES%
</head>
<body></body>
</html>
