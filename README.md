# captions

A Stet package that paints outlined captions directly into frames with half-resolution color. SPEC.md describes it.
