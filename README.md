# Holes in a Seabed Survey

An HTTP service, on Postgres, that finds the grid cells of a survey that lack the required mix of
readings, and ranks the extra passes that would fill them.
