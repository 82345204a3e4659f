<!doctype html>
<html lang="en">
<head>
  <meta charset="utf-8">
  <meta name="viewport" content="width=device-width, initial-scale=1">
  <meta name="description" content="Draw a valley and a line across the sky, and the brush builds the stone arches that carry a tram along it.">
  <title>Viaducts Above the Clouds</title>
  %SCRIPTS%
  %STYLES%
</head>
<body></body>
</html>
