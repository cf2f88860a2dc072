<!doctype html>
<html lang="en">
<head>
  <meta charset="utf-8">
  <meta name="viewport" content="width=device-width, initial-scale=1">
  <meta name="description" content="Boil hand-typed survey answers down to a short list of categories.">
  <link rel="icon" href="/icon.svg">
  <title>Free Text Answer Coder</title>
  %SCRIPTS%
  %STYLES%
</head>
<body></body>
</html>
