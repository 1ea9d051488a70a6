# Fewer Radio Broadcasts

A broker that reaches cleaning robots through overlapping radio gateways, as SPEC.md describes.
