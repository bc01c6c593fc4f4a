# Where to Find New Birds

An HTTP service on Postgres that compares a birdwatcher's list with local checklists, and picks the
sites most likely to add new species.
