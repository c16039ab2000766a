<style>
@page { size: letter; margin: 0 }
body { margin: 0 }
body > svg { display: block; margin: 0 auto; break-inside: avoid }
body > svg + svg { break-before: page }
@media print { body > svg { width: 100%; height: auto; max-height: 100vh } }
@media screen { body { background: #ddd } body > svg { margin: 0.25in auto } }
</style>
