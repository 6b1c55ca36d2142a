# trace-numbers

Issues trace numbers for batches of payments, as SPEC.md describes.
