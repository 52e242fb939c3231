<!doctype html>
<html lang="en">
<head>
  <meta charset="utf-8">
  <meta name="viewport" content="width=device-width, initial-scale=1">
  <title>Service Boundary Sketcher</title>
  <meta name="description" content="Draw service boundaries round modules and tables, and see which calls, shared writes and transactions they would cut.">
  <link rel="icon" href="/icon.svg">
  %SCRIPTS%
  %STYLES%
</head>
<body></body>
</html>
