<!doctype html>
<link rel="stylesheet" href="../css/2014.css">
<a href="/">Our new site</a>
