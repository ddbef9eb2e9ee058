# Slices of Huge Arrays

A server that streams slices and sums of large chunked arrays. SPEC.md describes it.
