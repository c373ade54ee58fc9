<!doctype html>
<html lang="en">
<head>
  <meta charset="utf-8">
  <meta name="viewport" content="width=device-width, initial-scale=1">
  <title>The Survey Marching Band</title>
  <meta name="description" content="Paste a class survey, and watch a marching band form its charts.">
  %SCRIPTS%
  %STYLES%
</head>
<body></body>
</html>
