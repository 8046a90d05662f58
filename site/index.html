<!doctype html>
<html lang="en">
<head>
  <meta charset="utf-8">
  <meta name="viewport" content="width=device-width, initial-scale=1">
  <title>Low Wires, Tall Dancers</title>
  <meta name="description" content="A quiet puzzle: lead Carnival stilt dancers by a route on which every bow falls beneath a wire.">
  %SCRIPTS%
  %STYLES%
</head>
<body></body>
</html>
