<!doctype html>
<html lang="en">
<head>
  <meta charset="utf-8">
  <meta name="viewport" content="width=device-width, initial-scale=1">
  <meta name="description" content="Mark a run of scanned pages, and divide it into documents with their attachments and missing sheets.">
  <link rel="icon" href="/icon.svg">
  <title>Dividing the Scanned Box</title>
  %SCRIPTS%
  %STYLES%
</head>
<body></body>
</html>
