<!doctype html>
<html lang="en">
<head>
  <meta charset="utf-8">
  <meta name="viewport" content="width=device-width, initial-scale=1">
  <title>Carbon Layup Notation</title>
  <meta name="description" content="Write a bicycle tube's carbon layup in shorthand, and see its section, weight, stiffness, balance and cutting list.">
  %SCRIPTS%
  %STYLES%
</head>
<body></body>
</html>
