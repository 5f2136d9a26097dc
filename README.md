# Mosaic by Candlelight
A TCP server for the game in SPEC.md.
