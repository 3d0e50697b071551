# Orphaned Asset Finder

Finds the files in a website's folder that nothing reachable uses. SPEC.md has the brief.
