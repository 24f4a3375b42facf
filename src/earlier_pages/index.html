<!doctype html>
<!-- Written by refpages, whose next run replaces or removes this file. -->
<html lang="en">
<head>
<meta charset="utf-8">
<meta name="viewport" content="width=device-width, initial-scale=1">
<title>API</title>
<style>
:root { color-scheme: light dark; --line: #8884; --shade: #8881; }
body { font: 16px/1.5 system-ui, sans-serif; max-width: 54rem; margin: 2rem auto; padding: 0 1rem; }
h2 { margin-top: 2.5rem; border-bottom: 1px solid var(--line); }
table { border-collapse: collapse; width: 100%; }
th, td { text-align: left; vertical-align: top; padding: .4rem .8rem .4rem 0; border-top: 1px solid var(--line); }
th { width: 30%; font-weight: normal; }
td p { margin: 0; }
small { opacity: .75; }
th small { display: block; }
figure { margin: 1rem 0; }
figcaption { font-size: .9rem; font-weight: 600; }
pre { margin: .25rem 0; padding: .8rem; overflow-x: auto; background: var(--shade); border: 1px solid var(--line); border-radius: 6px; -webkit-user-select: all; user-select: all; }
</style>
</head>
<body>
<h1>API</h1>
<p><code>https://api.example.com</code></p>
<h2>Operations</h2>
<table>
<tr><th scope='row'><a href='operation-add.html'>add</a></th><td><code><b>GET</b> /</code></td></tr>
</table>
<h2>Types</h2>
<table>
<tr><th scope='row'><a href='type-Note.html'>Note</a></th><td></td></tr>
</table>
</body>
</html>
<!-- Checksum: bdabcfa3e3f8b888 -->
