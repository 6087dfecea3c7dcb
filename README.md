# Dinner in Deep Time

A terminal game, as SPEC.md describes.
