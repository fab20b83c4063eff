<!doctype html>
<html lang="en">
<head>
  <meta charset="utf-8">
  <meta name="viewport" content="width=device-width, initial-scale=1">
  <title>The Sinking Throne</title>
  <meta name="description" content="A deduction game. Float trial decrees, and find what each courtier wants from the height of your throne alone.">
  <meta name="theme-color" content="#17142a">
  <link rel="icon" href="icon.svg" type="image/svg+xml">
  %SCRIPTS%
  %STYLES%
</head>
<body></body>
</html>
