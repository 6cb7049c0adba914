# Where the Riders Went
A full-screen terminal program that estimates bus journeys from boarding and exit counts.
