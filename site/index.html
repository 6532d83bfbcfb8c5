<!doctype html>
<html lang="en">
<head>
  <meta charset="utf-8">
  <meta name="viewport" content="width=device-width, initial-scale=1">
  <title>Fewer Visits to the Garage</title>
  <meta name="description" content="Merges a bus's service intervals in miles, engine hours and months into one repeating ladder.">
  <link rel="icon" href="/icon.svg">
  %SCRIPTS%
  %STYLES%
</head>
<body></body>
</html>
