<!doctype html>
<html lang="en">
<head>
  <meta charset="utf-8">
  <meta name="viewport" content="width=device-width, initial-scale=1">
  <title>Results in Colored Smoke</title>
  <meta name="description" content="Write a village election result in the sky, and scrub it out when the count changes.">
  <link rel="icon" href="/mascots/owl.svg">
  %SCRIPTS%
  %STYLES%
</head>
<body></body>
</html>
