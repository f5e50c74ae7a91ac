<!doctype html>
<html lang="en">
<head>
  <meta charset="utf-8">
  <meta name="viewport" content="width=device-width, initial-scale=1">
  <title>Domain Records Moving Day</title>
  <meta name="description" content="Turns DNS records copied from hosting panels into a plan that moves the website and keeps the email working.">
  %SCRIPTS%
  %STYLES%
</head>
<body></body>
</html>
