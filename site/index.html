<!doctype html>
<html lang="en">
<head>
  <meta charset="utf-8">
  <meta name="viewport" content="width=device-width, initial-scale=1">
  <title>From Bathtub to Sea</title>
  <meta name="description" content="A word puzzle in the shape of a river. Wherever two streams meet, all their letters make a longer word.">
  <link rel="icon" href="icon.svg">
  %SCRIPTS%
  %STYLES%
</head>
<body></body>
</html>
