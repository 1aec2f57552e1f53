# Shellfish Bed Boundaries

An HTTP service that turns water sample histories into harvest boundaries, as SPEC.md describes.
