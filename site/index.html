<!doctype html>
<html lang="en">
<head>
  <meta charset="utf-8">
  <meta name="viewport" content="width=device-width, initial-scale=1">
  <title>The Woven Ball</title>
  <meta name="description" content="Turn a solid into a ball of woven strips, and print them to weave a real one.">
  %SCRIPTS%
  %STYLES%
</head>
<body></body>
</html>
