<!doctype html>
<html lang="en">
<head>
  <meta charset="utf-8">
  <meta name="viewport" content="width=device-width, initial-scale=1">
  <meta name="description" content="Mend a family quarrel through puppets who have puppets of their own.">
  <title>Ask the Smaller Puppet</title>
  %SCRIPTS%
  %STYLES%
</head>
<body></body>
</html>
