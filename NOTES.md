# Notes

## Open questions about the spec
- **What is a point?** The spec gives no layout. It's three doubles and four color bytes, since floats can't hold survey coordinates to a millimeter.
- **Does "unmoved" include the rough alignment?** Taken as yes: a refusal doesn't apply it, and writes no distances either.
- **How little overlap is too little, and how flat is too flat?** The spec gives no numbers, so both are options with defaults.
- **Should a distance say above or below?** The spec says "distance", and doesn't say which way is up, so it has no sign.

## Rules that must always hold
1. My scan moves as one rigid body. It's never stretched, shrunk or mirrored.
2. My points stay in their order, and every color byte stays as it was.
3. If the scans can't be aligned, I'm told why, and nothing of mine has changed.
4. Too little overlap, or a surface that could slide, is never passed off as an alignment.
5. The earth that we removed doesn't pull the scan out of place.
6. Each distance says how far that point, where it now lies, is from the older surface.
