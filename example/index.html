<!doctype html>
<title>Harbor Bakery</title>
<link rel="stylesheet" href="css/site.css">
<script src="js/language.js"></script>
<h1>Harbor Bakery</h1>
