# snug

Finds a snug ellipse, diamond or other convex outline for a label, wrapping each line to the width
that's available at its height.
