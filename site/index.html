<!doctype html>
<html lang="en">
<head>
  <meta charset="utf-8">
  <meta name="viewport" content="width=device-width, initial-scale=1">
  <title>Which Fraud Rules Matter</title>
  <meta name="description" content="See what each fraud rule catches alone or first, and what would be lost by retiring several together.">
  %SCRIPTS%
  %STYLES%
</head>
<body></body>
</html>
