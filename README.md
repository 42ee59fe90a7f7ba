# duct

Develops square-to-round duct adapters into flat sheet metal patterns.
