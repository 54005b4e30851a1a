<!doctype html>
<html lang="en">
<head>
  <meta charset="utf-8">
  <meta name="viewport" content="width=device-width, initial-scale=1">
  <title>One Bite of the Sausages</title>
  <meta name="description" content="Wind a string of sausages round pegs, so that one bite from the crocodile leaves just what your customers ordered.">
  <meta name="theme-color" content="#12283a">
  <link rel="icon" href="/icon.svg">
  %SCRIPTS%
  %STYLES%
</head>
<body></body>
</html>
