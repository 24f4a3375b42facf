<!doctype html>
<!-- Written by refpages, whose next run replaces or removes this file. -->
<html lang="en">
<head>
<meta charset="utf-8">
<meta name="viewport" content="width=device-width, initial-scale=1">
<title>add - API</title>
<style>
:root { color-scheme: light dark; --line: #8884; --shade: #8881; }
body { font: 16px/1.5 system-ui, sans-serif; max-width: 54rem; margin: 2rem auto; padding: 0 1rem; }
h2 { margin-top: 2.5rem; border-bottom: 1px solid var(--line); }
table { border-collapse: collapse; width: 100%; }
th, td { text-align: left; vertical-align: top; padding: .4rem .8rem .4rem 0; border-top: 1px solid var(--line); }
th { width: 30%; font-weight: normal; }
td p { margin: 0; }
small { opacity: .75; }
th small { display: block; }
figure { margin: 1rem 0; }
figcaption { font-size: .9rem; font-weight: 600; }
pre { margin: .25rem 0; padding: .8rem; overflow-x: auto; background: var(--shade); border: 1px solid var(--line); border-radius: 6px; -webkit-user-select: all; user-select: all; }
</style>
</head>
<body>
<nav><a href='index.html'>API</a></nav>
<h1>add</h1>
<p><code><b>GET</b> /</code></p>
<h2>Request</h2>
<figure><figcaption>Example</figcaption><pre>curl https://api.example.com/</pre></figure>
</body>
</html>
<!-- Checksum: 45250122156f29dc -->
