<!doctype html>
<html lang="en">
<head>
  <meta charset="utf-8">
  <meta name="viewport" content="width=device-width, initial-scale=1">
  <title>Just Out of Shot</title>
  <meta name="description" content="Swing a microphone boom between murmuring actors, and keep the pole and its shadow out of the picture.">
  <meta name="theme-color" content="#0f0e14">
  <link rel="icon" href="/icon.svg">
  %SCRIPTS%
  %STYLES%
</head>
<body></body>
</html>
