# Aurora Trails Near Shelter

An HTTP service on Postgres that finds snowmobile outings to clear skies, on which guests are never
too far along the trails from a warm hut.
