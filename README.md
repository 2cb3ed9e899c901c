# Horses by Torchlight

A web page, written in Stet. SPEC.md says what it's to be.
