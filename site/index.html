<!doctype html>
<html lang="en">
<head>
  <meta charset="utf-8">
  <meta name="viewport" content="width=device-width, initial-scale=1">
  <title>The Wand That Fires Late</title>
  <meta name="description" content="Write the rhythm you want to hear, and find the few wand flicks whose delayed echoes will produce it.">
  <link rel="icon" href="/icon.svg">
  %SCRIPTS%
  %STYLES%
</head>
<body></body>
</html>
