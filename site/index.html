<!doctype html>
<html lang="en">
<head>
  <meta charset="utf-8">
  <meta name="viewport" content="width=device-width, initial-scale=1">
  <title>One Pebble, One Avalanche</title>
  <meta name="description" content="Toss ten pebbles at a sand heap on the verge of sliding, and uncover the toys that are buried in it.">
  <link rel="icon" href="/icon.svg">
  %SCRIPTS%
  %STYLES%
</head>
<body></body>
</html>
