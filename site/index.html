<!doctype html>
<html lang="en">
<head>
  <meta charset="utf-8">
  <meta name="viewport" content="width=device-width, initial-scale=1">
  <title>Potions Down the Pane</title>
  <meta name="description" content="Eight unlabeled potions, a book of reactions and three windowpanes. Label every bottle before dawn.">
  <link rel="icon" href="/icon.svg">
  %SCRIPTS%
  %STYLES%
</head>
<body></body>
</html>
